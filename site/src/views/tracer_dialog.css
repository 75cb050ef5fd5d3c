.tracer { width: min(64rem, 100vw - 1rem); max-width: none }
.layout { display: grid; grid-template-columns: minmax(0, 1fr) 17rem; gap: 1.25rem; margin-top: 0.75rem }
.drawing { display: grid; grid-template-columns: minmax(0, 1fr); align-content: start; gap: 0.5rem }
.tools { --gap: 0.25rem }
.below { display: flex; align-items: center; justify-content: space-between; gap: 1rem; min-height: 2.8rem }
.advice { margin: 0; font-size: 0.9rem }
.length { display: flex; flex: none; align-items: center; gap: 0.5rem }
.length input { width: 4.5rem }

form { display: flex; flex-direction: column; gap: 0.7rem }
.pair { display: grid; grid-template-columns: 1fr 1fr; gap: 0.5rem }
.pair select { width: 100%; min-width: 0 }
.lost { display: grid; gap: 0.5rem; margin: 0; overflow-wrap: anywhere }
.lost p { margin: 0 }

.preview {
  position: relative;
  display: grid;
  flex: 1;
  width: 100%;
  min-height: 14rem;
  margin: 0;
  overflow: hidden;
  border-radius: var(--radius);
  background: #2b3940;
  color: #c9d2d8;
  font-size: 0.85rem;
  text-align: center;
}

.preview div { position: absolute; inset: 0 0 1.8rem }
.preview p { align-self: center; margin: 1.5rem }
.preview figcaption { align-self: end; margin-bottom: 0.4rem; color: inherit }

@media (max-width: 760px) {
  .tracer { padding: 0.75rem }
  .layout { grid-template-columns: minmax(0, 1fr) }
  .below { flex-direction: column; align-items: start; gap: 0.4rem }
  .advice { min-height: 2.8rem }
}
