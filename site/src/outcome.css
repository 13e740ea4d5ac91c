.consequences { display: grid; font-size: 0.85rem; font-weight: 400; color: var(--muted-foreground); overflow-wrap: anywhere }
