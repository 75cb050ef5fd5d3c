.pins { pointer-events: none }

/* It has neither warning's shape or color. Its dark edge sets it off from a steel tool. */
.pin { fill: #3fe0f5; stroke: #141b1f; stroke-width: 2.5; stroke-linejoin: round; paint-order: stroke }
