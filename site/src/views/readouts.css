.readouts {
  display: grid;
  grid-template-columns: 1fr 1fr;
  gap: 1rem;
  margin: 0;
  padding: 1rem 1.25rem;
  border: 1px solid var(--hairline);
  border-radius: 14px;
  background: var(--panel);
}

dt {
  color: var(--muted-foreground);
  font-size: 0.8rem;
}

dd {
  margin: 0;
  font-size: 2rem;
  font-variant-numeric: tabular-nums;
  line-height: 1.2;
}
