.intro p { max-width: 46rem; margin: 0.3rem 0 0 }
.sheets { display: grid; grid-template-columns: repeat(auto-fill, minmax(15rem, 1fr)); gap: 1rem }
.paper { display: block; width: 100%; padding: 4%; background: white; box-shadow: 0 1px 5px rgb(0 0 0 / 0.25) }

text { fill: black; font-size: 2.8px }
.name { font-weight: 700 }
.trim { fill: none; stroke: #bbb; stroke-width: 0.2 }
.shape { fill: #e2e2e2; fill-rule: evenodd; stroke: black; stroke-width: 0.4; stroke-linejoin: round }
.peg { fill: white; stroke: black; stroke-width: 0.4 }
.seat, .ruler, .join { fill: none; stroke: black; stroke-width: 0.3 }
.join { stroke-dasharray: 2 1.5 }

@media print {
  .intro { display: none }
  .sheets { display: block }

  /* These are the sizes in the drawing's viewBox, which is what makes it full size. */
  .paper { width: 189mm; max-width: none; height: 254mm; padding: 0; box-shadow: none; break-before: page }
}
