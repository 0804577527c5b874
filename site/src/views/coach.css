/* The height is fixed, so that the button below doesn't jump as the advice changes. */
.coach {
  min-height: 7rem;
  padding: 0.25rem 0 0.25rem 1rem;
  border-left: 2px solid #8fe3d6;
}

.refused { border-color: var(--warning); }
.refused h2 { color: var(--warning); }

h2 { margin: 0 0 0.3rem; font: 500 1.25rem var(--font-heading); }
p { margin: 0; color: #b9c6d3; font-size: 0.95rem; }

@media (max-width: 48rem), (max-height: 28rem) {
  .coach { min-height: 5.5rem; }
  h2 { margin: 0; font-size: 1.05rem; }
  p { font-size: 0.85rem; }
}
