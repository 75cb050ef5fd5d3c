.tool { cursor: grab; outline: none; pointer-events: none; transition: transform 0.35s ease-in-out }
.tool.pinned { cursor: pointer }
.tool.dragged { transition-duration: 0.05s }

/* A thin tool is easier to catch with some room around it. */
.handle { fill: transparent; stroke: transparent; stroke-width: 14; pointer-events: all }

.halo { fill: none; stroke: transparent; stroke-width: 4.5; stroke-linejoin: round }
.tool:hover .halo { stroke: rgb(255 255 255 / 0.4) }
.tool[aria-pressed="true"] .halo { stroke: white }
.tool:focus-visible .halo { stroke: white; stroke-width: 8 }
.tool.in-the-way .halo { stroke: #ff5d5d; stroke-width: 7 }

.swing { animation: swing both; filter: drop-shadow(2px 4px 2px rgb(0 0 0 / 0.45)) }

/* The animation lasts three of the tool's own periods, so each step is half a swing. */
@keyframes swing {
  0% { rotate: 7deg; animation-timing-function: ease-in-out }
  16.7% { rotate: -4.4deg; animation-timing-function: ease-in-out }
  33.3% { rotate: 2.6deg; animation-timing-function: ease-in-out }
  50% { rotate: -1.5deg; animation-timing-function: ease-in-out }
  66.7% { rotate: 0.8deg; animation-timing-function: ease-in-out }
  83.3% { rotate: -0.3deg; animation-timing-function: ease-in-out }
  100% { rotate: 0deg }
}

.stray path { stroke: #141b1f; stroke-width: 2.6; stroke-linecap: round }
.stray .sign { fill: #ffd966; stroke: none }

/* This warning differs in shape and place as well as in color. */
.drops path { fill: none; stroke: white; stroke-width: 2.4; stroke-linecap: round; stroke-linejoin: round }
.drops .sign { fill: #d92d20; stroke-width: 1.5 }

.lifting { animation: lift 2.4s ease-in-out }

@keyframes lift {
  28%, 72% { translate: 0 var(--lift); scale: 1 }
  44%, 56% { translate: 0 var(--lift); scale: 1.14 }
}

@media print, (prefers-reduced-motion: reduce) {
  .tool { transition: none }
  .swing { animation: none }
}
