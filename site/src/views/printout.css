.benches { display: flex; align-items: center; gap: 0.6rem }
.benches input { width: 5rem }

.hook-list { display: grid; grid-template-columns: repeat(auto-fit, minmax(min(100%, 26rem), 1fr)); gap: 1.5rem 2.5rem }
section { display: grid; grid-template-columns: minmax(0, 1fr); align-content: start; gap: 0.6rem }
h2 { break-after: avoid }
p { margin: 0 }

.dropping { padding: 0.6rem 0.9rem; border: 2px solid #d92d20; border-radius: var(--radius) }
.dropping ul { display: flex; flex-wrap: wrap; column-gap: 2em; margin: 0.3rem 0 0; padding-inline-start: 1.2em }
.dropping li { margin: 0; font-weight: 600; overflow-wrap: anywhere }

@media print {
  .controls { display: none }
  .hook-list, section { display: block }

  /* If anything stuck out past the margin, the browser would shrink the silhouettes to fit it. */
  .hook-list { overflow-x: clip }
  h2 { margin: 4mm 0 1mm }
  .dropping h2 { margin-top: 0 }
  .dropping li { font-size: 8.5pt; line-height: 1.2 }
}
