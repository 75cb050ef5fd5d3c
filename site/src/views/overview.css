h2 { font-size: 1.1rem }
p { margin: 0; font-size: 0.85rem }
.jobs { display: grid; gap: 0.7rem; margin: 0; padding: 0; list-style: none }
.jobs li { margin: 0 }
h3 { display: flex; align-items: center; gap: 0.45rem; font-size: 0.9rem }
h3 small { margin-inline-start: auto; font-weight: 500 }

.names { display: flex; flex-wrap: wrap; gap: 0.25rem; margin-top: 0.3rem }
.names button { padding: 0.1rem 0.45rem; border-radius: 0.6rem; background: var(--muted); font-size: 0.78rem }
.names button:hover { color: var(--primary-text) }
.names .stray { background: rgb(246 194 68 / 0.35) }
