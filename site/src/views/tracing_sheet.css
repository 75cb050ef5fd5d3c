.sheet { position: relative; display: block; padding: 0; overflow: hidden; border: 1px solid var(--border); border-radius: var(--radius); background: #fcfaf3 }
img { position: absolute; inset: 0; width: 100%; height: 100%; object-fit: contain; opacity: 0.8 }
svg { position: relative; display: block; width: 100%; cursor: crosshair; touch-action: none; user-select: none }

.square { fill: none; stroke: rgb(31 111 120 / 0.22) }
.shape, .line, .corner, .mark, .arm { stroke: #1f6f78; stroke-width: 2px; stroke-linejoin: round; vector-effect: non-scaling-stroke }
.shape { fill: rgb(31 111 120 / 0.22); fill-rule: evenodd }
.line { fill: none }
.corner { fill: white; stroke-width: 1.5px; cursor: move }
.corner.active { fill: #1f6f78 }
.corner.start { fill: #f6c244; cursor: pointer }
.arm { stroke: #141b1f; stroke-width: 1px; stroke-dasharray: 4 3 }
.mark { fill: #e2542b; stroke: white }

/* The pen and its help show only to someone who's using the keyboard. */
svg:focus-visible { outline-offset: -2px }
.pen, #pen-help { visibility: hidden; pointer-events: none }
svg:focus-visible .pen, svg:focus-visible + #pen-help { visibility: visible }
.pen { stroke: #141b1f; stroke-width: 1.5px; vector-effect: non-scaling-stroke }
#pen-help { position: absolute; inset: auto 0 0; margin: 0.3rem; color: #141b1f; font-size: 0.8rem; text-align: center }
