header {
  display: grid;
  grid-template-columns: var(--plate-size) 1fr;
  align-items: center;
  gap: 2rem;
  height: 4.75rem;
}

h1 {
  margin: 0;
  font-size: 1.75rem;
  font-weight: 500;
}

h1 span {
  background: var(--sheen) text;
  color: transparent;
  font-style: italic;
}

nav {
  display: flex;
  align-items: center;
  gap: 0.25rem;
}

.current {
  flex: 1;
  white-space: nowrap;
}

small { color: var(--muted-foreground); }
