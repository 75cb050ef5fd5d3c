.frame { fill: #dcb988 }
.sheet { fill: #2b3940 }
.hole { fill: #141c20 }
.rim { fill: #3c4d56 }
.ruler { fill: #5b4021; font-size: 11.5px; font-weight: 600; text-anchor: middle; dominant-baseline: central }
.screw circle { fill: #c7a34f }
.screw path { stroke: #4d3b12; stroke-width: 1.8; stroke-linecap: round }

.area rect { fill: var(--job); fill-opacity: 0.1; stroke: var(--job); stroke-opacity: 0.4; stroke-width: 1.2 }
.area text {
  fill: var(--job);
  font-size: 15px;
  font-weight: 700;
  letter-spacing: 0.1em;
  text-anchor: end;
  text-transform: uppercase;
}
