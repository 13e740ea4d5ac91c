.offer {
  position: absolute;
  z-index: 1;
  bottom: 2px;
  right: -16px;
  display: flex;
  align-items: center;
  gap: 3px;
  padding: 1px 6px;
  border: 1px solid var(--edge);
  border-radius: 6px;
  background: var(--card);
  color: var(--muted-foreground);
  font-size: 0.7rem;
  white-space: nowrap;
  pointer-events: none;
}

.offer:has(:global(.gain)) { bottom: -2px; padding: 0; border-color: var(--ring); box-shadow: 0 2px 6px #0003 }
/* This one is wider than the battery, which has no room on its left. */
.offer.long { left: 0; right: auto }

.offer.sleeper { border-color: var(--night-ink); background: var(--night-ink); color: var(--night); font-weight: 600 }

@media (max-width: 700px) {
  .offer { right: 2px }
}
