.wire { fill: none; stroke: #93a1a9; stroke-width: 3.4; stroke-linecap: round; stroke-linejoin: round }
.pegs { stroke-width: 6.6 }
.shade { stroke: #141b1f; stroke-width: 6 }
.tip { stroke: #f4f7f8; stroke-width: 4 }
