.unread {
  display: flex;
  flex-wrap: wrap;
  align-items: center;
  gap: 0.5rem;
  margin-bottom: 0.75rem;
  padding: 0.6rem 0.9rem;
  border-radius: var(--radius);
  background: rgb(246 194 68 / 0.2);
}

.words { flex: 1 1 20rem; overflow-wrap: anywhere }
.reason { margin: 0 }

@media print {
  .unread { display: none }
}
