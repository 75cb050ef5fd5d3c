.shelf { display: grid; gap: 0.5rem; min-width: 0 }
.choices { display: flex; gap: 0.4rem; overflow-x: auto; padding: 2px 2px 0.5rem }

.choice {
  display: grid;
  flex: 0 0 5.2rem;
  align-content: start;
  justify-items: center;
  gap: 0.3rem;
  padding: 0.5rem 0.2rem;
  border: 1px solid var(--border);
  border-radius: var(--radius);
  background: var(--card);
  font-size: 0.75rem;
  line-height: 1.15;
  text-align: center;
  white-space: normal;
}

.choice:hover { border-color: var(--primary) }
.drawing { display: block; width: 3.6rem; height: 3.6rem }

.own { border-color: var(--primary); border-style: dashed; color: var(--primary-text); font-weight: 600 }
.own .drawing { display: grid; place-items: center; font-size: 1.7rem }
