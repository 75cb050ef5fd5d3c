.tool { cursor: grab; outline: none; pointer-events: none }

/* A thin tool is easier to catch with some room around it. */
.handle { fill: transparent; stroke: transparent; stroke-width: 14; pointer-events: all }

.halo { fill: none; stroke: transparent; stroke-width: 4.5; stroke-linejoin: round }
.tool:hover .halo { stroke: rgb(255 255 255 / 0.4) }
.tool[aria-pressed="true"] .halo, .tool:focus-visible .halo { stroke: white }
.tool.in-the-way .halo { stroke: #ff5d5d; stroke-width: 7 }

.swing { animation: swing both; filter: drop-shadow(2px 4px 2px rgb(0 0 0 / 0.45)) }

/* The animation lasts three of the tool's own periods, so each step is half a swing. */
@keyframes swing {
  0% { rotate: 7deg; animation-timing-function: ease-in-out }
  16.7% { rotate: -4.4deg; animation-timing-function: ease-in-out }
  33.3% { rotate: 2.6deg; animation-timing-function: ease-in-out }
  50% { rotate: -1.5deg; animation-timing-function: ease-in-out }
  66.7% { rotate: 0.8deg; animation-timing-function: ease-in-out }
  83.3% { rotate: -0.3deg; animation-timing-function: ease-in-out }
  100% { rotate: 0deg }
}

@media print, (prefers-reduced-motion: reduce) {
  .swing { animation: none }
}
