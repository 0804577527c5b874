.toolbox {
  display: grid;
  grid-auto-columns: 1fr;
  grid-auto-flow: column;
  gap: 0.5rem;
}

button {
  display: grid;
  justify-items: center;
  gap: 0.1rem;
  padding: 0.8rem 0.25rem 0.65rem;
  border: 1px solid var(--hairline);
  border-radius: 14px;
  background: var(--panel);
  transition: background 120ms, border-color 120ms;
}

button:hover { background: rgb(255 255 255 / 0.08); }

button[aria-pressed="true"] {
  border-color: var(--tool);
  background: color-mix(in srgb, var(--tool) 16%, transparent);
  box-shadow: 0 0 0 1px var(--tool);
}

button :global(svg) {
  width: 1.6rem;
  height: 1.6rem;
  margin-bottom: 0.2rem;
  color: var(--tool);
}

small { color: var(--muted-foreground); }

.scratch { --tool: #8fe3d6; }
.fork { --tool: #93b1ff; }
.mark { --tool: #ff8fa3; }

@media (max-width: 48rem), (max-height: 28rem) {
  button {
    grid-template-columns: auto auto;
    place-content: center;
    justify-items: start;
    gap: 0 0.4rem;
    padding: 0.4rem 0.2rem;
  }

  button :global(svg) { grid-row: span 2; align-self: center; margin: 0; }
}

@media (max-height: 28rem) and (min-width: 35rem) {
  button { font-size: 0.875rem; }
}
