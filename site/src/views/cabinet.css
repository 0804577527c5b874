p { min-height: 1.5em; margin: 0 0 0.9rem; }

.tiles {
  display: grid;
  grid-template-columns: repeat(5, 1fr);
  gap: 0.5rem;
}

.tile {
  position: relative;
  display: grid;
  place-items: center;
  min-width: 0;
  aspect-ratio: 6 / 5;
  padding: 0;
  border-radius: 10px;
  background: linear-gradient(150deg, #e4efe8, #b5ccc2);
  color: #24413c;
  font-size: 1.25rem;
  --star-size: 0.7rem;
}

.tile:hover { filter: brightness(1.12); }
.tile[aria-current] { box-shadow: 0 0 0 2px #111923, 0 0 0 4px #ecc568; }

.wiped {
  place-items: end center;
  padding-bottom: 0.25rem;
  border: 1px solid var(--hairline);
  background: #070c1a;
  color: #8b9cc2;
}

.wiped .label { position: absolute; top: 0.15rem; left: 0.35rem; font-size: 0.7rem; }

.thumbnail {
  position: absolute;
  inset: 3% 0 auto;
  width: 100%;
  height: 78%;
  fill: #ecc568;
  stroke-width: 0.32;
}

footer {
  display: flex;
  align-items: center;
  justify-content: space-between;
}

@media (max-width: 30rem) {
  .tile { aspect-ratio: 5 / 6; }
}
