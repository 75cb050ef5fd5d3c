.lift-path { --path: #9ff3e4; pointer-events: none }
.refused { --path: #ff5d5d }
.swept { fill: var(--path); opacity: 0.24 }
.refused .swept { opacity: 0.5 }
.raised { fill: none; stroke: var(--path); stroke-width: 1.2; stroke-dasharray: 4 3 }
