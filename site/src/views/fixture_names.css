.fixture-name {
  fill: #22201b;
  font-weight: 700;
  text-anchor: middle;
  dominant-baseline: central;
  stroke: #f1eee6;
  stroke-width: 5;
  stroke-linejoin: round;
  paint-order: stroke;
  pointer-events: none;
}
