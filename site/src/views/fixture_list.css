header { display: flex; align-items: center; justify-content: space-between; gap: 0.5rem }
h2 { font-size: 1.1rem }
p { margin: 0.5rem 0 0; font-size: 0.85rem }
ul { margin: 0; padding: 0; list-style: none }
li { display: flex; align-items: center; margin: 0.5rem 0 0 }
.words { display: grid; flex: 1; min-width: 0; font-size: 0.875rem; line-height: 1.3; overflow-wrap: anywhere }
