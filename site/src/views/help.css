.laws {
  display: grid;
  grid-template-columns: repeat(3, 1fr);
  gap: 1rem;
}

figure { display: grid; align-content: start; gap: 0.5rem; margin: 0; }
figcaption { margin: 0; color: #b9c6d3; font-size: 0.85rem; }
strong { display: block; color: var(--foreground); }

svg { width: 100%; border-radius: 10px; background: #d3e3db; fill: none; }
circle { fill: #0d1830; stroke: #f8fffb; stroke-width: 2; }
.points { stroke: #4d6b63; stroke-width: 6; stroke-linecap: round; }
.ruler { stroke: #c77d16; stroke-width: 2; }
.glow { stroke: #b48cff; stroke-width: 6; }
.wall { stroke: #fff; stroke-width: 1.5; }

@media (max-width: 30rem) {
  .laws { grid-template-columns: 1fr; }
  figure { grid-template-columns: 6rem 1fr; align-items: center; gap: 1rem; }
}
