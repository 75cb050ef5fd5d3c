.ground { fill: #f1eee6 }
.stripe { fill: #c4bfb2 }
.fixture { stroke: #7d786c; stroke-width: 1.5 }
.cut { stroke-dasharray: 6 4 }
.in-the-way { stroke: #ff5d5d; stroke-width: 5 }
