.activities {
  display: grid;
  grid-template-columns: repeat(auto-fill, minmax(8.2rem, 1fr));
  gap: 6px;
  margin: 0;
  padding: 0 12px 12px;
  list-style: none;
}

li {
  display: grid;
  grid-template-columns: minmax(0, 1fr) auto;
  align-items: center;
  gap: 2px 0;
  margin: 0;
  padding: 4px;
  border-radius: 10px;
  background: var(--muted);
}

.length, .rest { grid-column: 1 / -1 }
.rest { display: grid; margin: 0; padding-inline: 10px; line-height: 1.15 }
.rest small { font-size: 0.72rem; color: var(--muted-foreground) }
.add { padding: 0 }
.add button { height: 100%; min-height: 3rem; padding-inline: 4px }

#schedule :global(td) { padding: 3px 6px }
#schedule :global(:is(td, th):first-child) { padding-left: 12px }
#schedule :global(.draw) { width: 7.4rem; gap: 5px }
#schedule :global(.draw .input) { gap: 4px; padding-inline: 6px }
#schedule :global(.draw .input:not(:hover, :focus-within)) { border-color: transparent; background: var(--selected); box-shadow: none }
