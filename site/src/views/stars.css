.stars {
  display: inline-flex;
  gap: 0.15em;
  color: rgb(255 255 255 / 0.25);
  font-size: var(--star-size, 1rem);
}

.stars :global(svg) { display: block; width: 1em; height: 1em; stroke-width: 1.5; }
.earned { color: #ffd166; }
.earned :global(svg) { fill: currentColor; }
