.verdict {
  display: grid;
  justify-items: center;
  gap: 0.5rem;
  padding: 1.5rem 1.25rem;
  border: 1px solid var(--hairline);
  border-radius: 14px;
  background: var(--panel);
  outline: none;
  text-align: center;
  --star-size: 2.2rem;
}

h2 { margin: 0; font: 500 1.6rem var(--font-heading); }
p { margin: 0; text-wrap: balance; }

.toy { text-align: center; font-style: italic; }
button { align-items: center; min-height: 2.9rem; border-radius: 14px; font-size: 1rem; }
button:not(.primary) { border: 1px solid var(--hairline); background: var(--panel); }
button:not(.primary):hover { background: rgb(255 255 255 / 0.08); }

@media (max-width: 48rem), (max-height: 28rem) {
  .verdict { gap: 0.15rem; padding: 0.6rem; --star-size: 1.4rem; }
  .toy { order: 1; }
  h2 { font-size: 1.2rem; }
}

@media (prefers-reduced-motion: no-preference) {
  .verdict { animation: rise 400ms ease-out; }
}

@keyframes rise {
  from { opacity: 0; translate: 0 0.5rem; }
}
