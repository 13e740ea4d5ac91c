.problems {
  display: grid;
  grid-auto-rows: max-content;
  justify-items: start;
  gap: 2px;
  max-height: 9rem;
  overflow-y: auto;
  padding: 10px 12px;
  border-radius: 10px;
  background: var(--destructive-soft);
  color: var(--destructive);
}

button { height: auto; min-height: 0; color: inherit; text-align: start; white-space: normal }
