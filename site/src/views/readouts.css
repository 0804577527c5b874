.readouts {
  display: grid;
  grid-template-columns: 1fr 1fr;
  gap: 1rem;
  margin: 0;
  padding: 0.9rem 1.25rem;
  border: 1px solid var(--hairline);
  border-radius: 14px;
  background: var(--panel);
}

dt, dd {
  margin: 0;
  color: var(--muted-foreground);
  font-size: 0.85rem;
}

.figure {
  width: fit-content;
  color: #ff8fa3;
  font-size: 2.1rem;
  font-variant-numeric: tabular-nums;
  line-height: 1.2;
}

.figure.muted { color: var(--muted-foreground); }
.figure.soapy { background: var(--sheen) text; color: transparent; }
.same dd { color: var(--success); }
