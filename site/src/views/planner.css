.planner { display: grid; grid-template-columns: minmax(0, 1fr) 19rem; align-items: start; gap: 1.25rem }
.bench { display: grid; grid-template-columns: minmax(0, 1fr); gap: 0.55rem }
.beside { display: grid; grid-template-columns: minmax(0, 1fr); gap: 0.75rem }
aside { --gap: 0.75rem }

@media (max-width: 900px) {
  .planner { grid-template-columns: minmax(0, 1fr); gap: 0.75rem }
}
