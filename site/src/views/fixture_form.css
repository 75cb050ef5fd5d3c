p { margin: 0.5rem 0; font-size: 0.875rem; overflow-wrap: anywhere }
form { display: grid; grid-template-columns: repeat(2, minmax(0, 1fr)); align-items: start; gap: 0.7rem }
form > :is(.field-title, p, footer) { grid-column: 1 / -1 }
input { width: 100%; min-width: 0 }
