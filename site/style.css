@import "stet/look";

@palette { color: #5fd4c8; gray: cool }

:root {
  --radius: 10px;
  --font-heading: "Iowan Old Style", "Palatino Linotype", Palatino, Georgia, serif;
  --panel: rgb(255 255 255 / 0.045);
  --hairline: rgb(255 255 255 / 0.1);
  --sheen: linear-gradient(100deg, #7fe7ff, #b9a2ff 30%, #ff9ed2 55%, #ffe08a 80%, #8ff5c2);

  /* The plate is as large as the window lets it be, with the panel beside it. */
  --plate-size: max(20rem, min(100dvh - 7rem, 100vw - 27rem, 60rem));
}

/* A scroll bar that came and went would shift the plate, so it's always there. */
html { overflow-y: scroll; }

body {
  background: #0b1018 radial-gradient(120% 90% at 35% 30%, #182536, #0b1018 70%) no-repeat;
  min-height: 100dvh;
}

.bench {
  width: calc(var(--plate-size) + 23rem);
  margin: 0 auto;
  padding-bottom: 1rem;
  background: none;
}

main {
  display: grid;
  grid-template-columns: var(--plate-size) 1fr;
  gap: 2rem;
}

aside {
  display: flex;
  flex-direction: column;
  gap: 1rem;
}

.goal {
  margin: 0;
  font: 1.6rem/1.25 var(--font-heading);
}

.goal strong { color: #ecc568; font-weight: inherit; }

/* On a narrow screen there's one column, with the goal and the lengths above the plate. */
@media (max-width: 48rem) {
  :root { --plate-size: min(100vw - 1rem, max(20rem, 100dvh - 22rem)); }

  .bench { width: var(--plate-size); }
  main { grid-template-columns: 100%; gap: 0.6rem; }
  aside { display: contents; }
  .goal { order: -2; font-size: 1rem; text-align: center; }
}

/* On a phone on its side, the plate takes the whole height, and all the rest scrolls beside it. */
@media (max-height: 28rem) and (min-width: 35rem) {
  :root { --plate-size: min(100dvh - 1rem, 100vw - 20.5rem); }

  .bench {
    display: grid;
    grid-template: auto 1fr / var(--plate-size) minmax(0, 1fr);
    column-gap: 0.5rem;
    width: min(100% - 1rem, var(--plate-size) + 26rem);
    padding: 0.5rem 0;
  }

  main { display: contents; }
  aside { display: flex; grid-area: 2 / 2; gap: 0.5rem; }
  .goal { order: -2; font-size: 0.875rem; text-align: center; }
}
