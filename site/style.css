@import "stet/look";

/* Each view's own styles are in the .css file beside it. */
@palette { color: #1f6f78; gray: warm }

.job-flats { --job: #f6c244 }
.job-wheels { --job: #55b7f0 }
.job-drivetrain { --job: #f78c4d }
.job-brakes { --job: #bf97f7 }
.job-general { --job: #6dd39a }

.swatch { flex: none; width: 0.75rem; height: 0.75rem; border-radius: 50%; background: var(--job) }

h1, h2, h3 { margin: 0 }
h1 { display: flex; align-items: center; gap: 0.5rem; font-size: 1.1rem }
h2 { font-size: 1rem }

.top {
  display: flex;
  flex-wrap: wrap;
  align-items: center;
  gap: 0.5rem 1.5rem;
  padding: 0.55rem 1.25rem;
  border-bottom: 1px solid var(--border);
  background: var(--card);
}

.actions { --gap: 0.25rem; margin-inline-start: auto }

main { padding: 0.75rem 1.25rem }
main > [role="tabpanel"] { margin: 0; padding: 0 }
.printout :is(th, td) { white-space: normal; overflow-wrap: break-word }
.printout { display: grid; grid-template-columns: minmax(0, 1fr); gap: 1.25rem; max-width: 72rem; margin-inline: auto }

@media (max-width: 900px) {
  .top, main { padding-inline: 0.75rem }
}

@media screen and (max-width: 560px) {
  .top { row-gap: 0 }
  h1 { flex-basis: 100% }
}

/* Upright and with these margins, the same sheets fit both A4 and Letter paper. */
@page { size: portrait; margin: 10mm }

@media print {
  .top { display: none }
  main { padding: 0 }
  .printout { display: block; font-size: 10pt }
  .printout :is(th, td) { height: auto; padding-block: 0.8mm; overflow-wrap: anywhere }
}
