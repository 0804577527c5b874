.verdict {
  display: grid;
  justify-items: center;
  gap: 0.5rem;
  padding: 1.5rem 1.25rem;
  border: 1px solid var(--hairline);
  border-radius: 14px;
  background: var(--panel);
  text-align: center;
  --star-size: 2.2rem;
}

h2 { margin: 0; font-size: 1.5rem; font-weight: 500; }
p { margin: 0; text-wrap: balance; }

.toy { text-align: center; font-style: italic; }
.finish { min-height: 3.1rem; font-size: 1.05rem; }

@media (prefers-reduced-motion: no-preference) {
  .verdict { animation: rise 400ms ease-out; }
}

@keyframes rise {
  from { opacity: 0; translate: 0 0.5rem; }
}
