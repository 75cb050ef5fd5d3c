/* It stays in sight, since the list of fixtures may be far down the page. */
.region { position: sticky; top: 0.4rem; z-index: 2 }

.moves {
  display: flex;
  align-items: start;
  gap: 0.5rem;
  max-height: 30dvh;
  margin-bottom: 0.75rem;
  padding: 0.6rem 0.9rem;
  overflow-y: auto;
  border: 1px solid var(--primary);
  border-radius: var(--radius);
  background: var(--card);
}

.words { flex: 1; min-width: 0; overflow-wrap: anywhere }
ul { display: flex; flex-wrap: wrap; column-gap: 2em; margin: 0; padding-inline-start: 1.2em }
li { margin: 0 }

@media print {
  .region { display: none }
}
