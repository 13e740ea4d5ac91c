.summary {
  display: flex;
  flex-wrap: wrap;
  gap: 12px 48px;
  align-items: end;
}

h2, dt {
  font-size: 0.8rem;
  font-weight: 500;
  color: var(--muted-foreground);
  margin: 0;
}

.life p {
  display: flex;
  align-items: center;
  gap: 10px;
  margin: 0;
}

.life strong {
  font-size: 2.3rem;
  line-height: 1.2;
  letter-spacing: -0.03em;
  white-space: nowrap;
}

.baseline { display: grid; justify-items: start; font-size: 0.8rem; color: var(--muted-foreground) }
.baseline button { font-size: inherit; min-height: 0; height: auto }

.balance { flex: 1 1 30rem; min-width: 0; padding-bottom: 6px }

dl {
  display: flex;
  flex-wrap: wrap;
  justify-content: space-between;
  gap: 4px 0;
  margin: 0 0 6px;
}

dl > div { position: relative; flex: 1 1 auto }
dd { margin: 0; font-size: 1.15rem; font-weight: 650; white-space: nowrap }

/* The terms read as an equation, and are also the key to the page's three colors. */
dl > div + div { padding-left: 26px }
dl > div + div::before {
  content: "+";
  position: absolute;
  left: 0;
  bottom: 0;
  font-size: 1.15rem;
  color: var(--muted-foreground);
}
dl > .used::before { content: "=" }

dl > div + div dt::before {
  content: "";
  display: inline-block;
  width: 9px;
  height: 9px;
  margin-right: 6px;
  border-radius: 2px;
  background: var(--key);
}
.used { --key: var(--used) }
.conversion { --key: var(--conversion) }
.idle { --key: var(--idle) }

.activities { flex-wrap: wrap; gap: 0; padding: 0; overflow-x: auto }
.activities :global([role=tab]) { flex: 1 0 auto; height: auto; padding: 8px 12px; margin: 0; justify-content: start }
.activity { display: grid; gap: 0 6px; grid-template-columns: auto auto; align-items: baseline; text-align: start; line-height: 1.3; white-space: nowrap }
.activity b { font-weight: 600 }
.activity small { font-size: 0.72rem; font-weight: 400; color: var(--muted-foreground) }
.activity small:last-child { grid-column: 1 / -1 }

@media (max-width: 1420px) {
  .activities :global([role=tab]) { padding-inline: 8px }
}

/* On a phone, rows of tabs would push the diagram off the screen, so there they scroll. */
@media (max-width: 700px) {
  .activities { flex-wrap: nowrap }
}

@media (max-width: 640px) {
  dl > .whole { flex-basis: 100% }
  dl > div + div { padding-left: 18px }
  dd { font-size: 1rem }
}
