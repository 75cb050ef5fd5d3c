.map { display: block; width: 100%; max-height: 110mm; border-radius: var(--radius); background: white }
.sheet { stroke: #555; stroke-width: 2 }
.hole { fill: #b5b5b5 }
.shape { fill: var(--job); fill-opacity: 0.55; fill-rule: evenodd; stroke: #222; stroke-width: 1.2 }

text {
  font-weight: 700;
  text-anchor: middle;
  stroke: white;
  stroke-width: 5;
  stroke-linejoin: round;
  paint-order: stroke;
}
