.readouts {
  display: grid;
  grid-template-columns: 1fr 1fr;
  gap: 1rem;
  margin: 0;
  padding: 0.9rem 1.25rem;
  border: 1px solid var(--hairline);
  border-radius: 14px;
  background: var(--panel);
}

dt, dd {
  margin: 0;
  color: var(--muted-foreground);
  font-size: 0.85rem;
}

.figure {
  width: fit-content;
  color: #ff8fa3;
  font-size: 2.1rem;
  font-variant-numeric: tabular-nums;
  line-height: 1.2;
}

.figure.muted { color: var(--muted-foreground); }
.figure.soapy { background: var(--sheen) text; color: transparent; }
.same dd { color: var(--success); }

@media (max-width: 48rem), (max-height: 28rem) {
  .readouts { order: -1; gap: 0.5rem; padding: 0.35rem 0.7rem; }

  .readouts > div {
    display: grid;
    grid-template-columns: auto 1fr;
    align-items: center;
    column-gap: 0.5rem;
  }

  .figure { grid-area: 1 / 1 / 3; font-size: clamp(1rem, 5.5vw, 1.35rem); }
  dt, dd { font-size: 0.72rem; line-height: 1.3; white-space: nowrap; }
}
