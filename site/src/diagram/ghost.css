.chip-in-hand {
  position: fixed;
  z-index: 11;
  translate: -100% 10px;
  padding: 3px 10px;
  border-radius: 8px;
  background: var(--primary);
  color: var(--primary-foreground);
  font-size: 0.82rem;
  font-weight: 600;
  white-space: nowrap;
  box-shadow: 0 4px 12px #0004;
  pointer-events: none;
}

.ghost-card {
  position: fixed;
  z-index: 10;
  left: clamp(4px, var(--x), 100vw - 364px);
  top: clamp(4px, var(--y) - 20px, 100dvh - 170px);
  display: grid;
  gap: 6px;
  width: max-content;
  max-width: 360px;
  padding: 10px 12px;
  border: 1px solid var(--ring);
  border-radius: 10px;
  background: var(--popover);
  box-shadow: 0 10px 30px #0004;
  pointer-events: none;
}

.ghost-card header { display: flex; align-items: center; justify-content: space-between; gap: 12px }
.ghost-card p { margin: 0; font-size: 0.85rem; color: var(--muted-foreground) }

@media (max-width: 700px) {
  .ghost-card { top: max(4px, var(--y) - 160px) }
}
