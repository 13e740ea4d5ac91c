header {
  position: sticky;
  top: 0;
  z-index: 2;
  display: flex;
  align-items: center;
  gap: 2px;
  padding: 6px;
  border-bottom: 1px solid var(--border);
  background: var(--card);
}

header > :global(:first-child) { flex: 1; font-size: 1.1rem }
header > :global(h2) { padding-left: 10px }
