.leaflet {
  width: 38rem;
  max-width: calc(100vw - 1rem);
  background: #111923;
}

header {
  display: flex;
  align-items: center;
  justify-content: space-between;
}

h2 { margin: 0; font: 500 1.5rem var(--font-heading); }
