.picture path { fill-rule: evenodd }
.steel { fill: #c9d2d8 }
.grip { fill: var(--job) }
.edge { fill: none; stroke: #1a2328; stroke-width: 1px; vector-effect: non-scaling-stroke; stroke-linejoin: round }
.thumbnail { display: block; width: 100%; height: 100% }

.balance circle { fill: white; stroke: #141b1f; stroke-width: 0.2 }
.balance path { fill: #141b1f }
.plumb { stroke: #141b1f; stroke-width: 1px; stroke-dasharray: 3 2; vector-effect: non-scaling-stroke }
