header {
  display: grid;
  grid-template-columns: var(--plate-size) 1fr;
  align-items: center;
  gap: 2rem;
  height: 4.75rem;
}

h1 {
  margin: 0;
  font-size: 1.75rem;
  font-weight: 500;
}

h1 span {
  background: var(--sheen) text;
  color: transparent;
  font-style: italic;
}

nav {
  display: flex;
  align-items: center;
  gap: 0.25rem;
}

.current {
  flex: 1;
  white-space: nowrap;
}

small { color: var(--muted-foreground); }

@media (max-width: 48rem), (max-height: 28rem) {
  header { grid-template-columns: 100%; gap: 0; height: auto; padding-top: 0.5rem; }
  h1 { font-size: 1.35rem; text-align: center; }
}

@media (max-height: 28rem) and (min-width: 35rem) {
  header { grid-area: 1 / 2; padding-top: 0; }
  nav { gap: 0; }
  .current { padding-inline: 0; }
}
