header { display: flex; align-items: center; justify-content: space-between; gap: 0.5rem }
h2 { min-width: 0; font-size: 1.1rem; overflow-wrap: anywhere }
.pin { flex: none; margin-inline-start: auto }

.summary { display: grid; grid-template-columns: 5.5rem 1fr; gap: 0.9rem }
.portrait { height: 11rem; padding: 0.5rem; border-radius: var(--radius); background: #2b3940 }
.facts { display: grid; grid-template-columns: 1fr; align-content: space-between; gap: 0; margin: 0; line-height: 1.3 }
.facts dt { color: var(--muted-foreground); font-size: 0.75rem }
.facts dd { margin: 0; font-size: 0.875rem; font-weight: 600 }

.pair { display: grid; grid-template-columns: 1fr 1fr; gap: 0.5rem }
.pair select { width: 100%; min-width: 0 }
.apart { padding: 0.6rem; border-radius: var(--radius); background: rgb(246 194 68 / 0.2); font-size: 0.875rem }
.apart p { margin: 0 0 0.4rem }
.alert { margin: 0; font-size: 0.875rem }
