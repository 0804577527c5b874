.frame {
  align-self: start;
  padding: 7px;
  border-radius: 18px;
  background: linear-gradient(140deg, #c9a963, #6d5526 35%, #a98946 65%, #4f3d1b);
  box-shadow: 0 18px 50px rgb(0 0 0 / 0.55);
}

canvas {
  display: block;
  width: 100%;
  aspect-ratio: 1;
  border-radius: 12px;
  background: #d8e6df;
  cursor: crosshair;
  touch-action: pinch-zoom;
  user-select: none;
  -webkit-tap-highlight-color: transparent;
}

.bare { background: #070c1a; cursor: grab; }

@media (max-width: 48rem), (max-height: 28rem) {
  .frame { padding: 4px; border-radius: 15px; }
}

@media (max-height: 28rem) and (min-width: 35rem) {
  .frame { position: sticky; top: 0.5rem; grid-area: 1 / 1 / 3; box-shadow: none; }
}
