@import "stet/look";

/* The build works out the page's colors from this one. `stet doc PAGE-PARTS.look` has the other settings, and the classes. */
@palette { color: #2a5bd7 }
.thumbnail { width: 160px; height: 250px }
.picture path { fill-rule: evenodd }
.steel { fill: #bbb } .grip { fill: teal } .edge { fill: none; stroke: #222; stroke-width: .8 }
