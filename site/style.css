@import "stet/look";

@palette { color: #0d7f72; gray: cool }

/* Each view's own rules are in the .css file beside it. */
:root {
  --font-size: 14px;
  --used: light-dark(#12998a, #2cc4b0);
  --conversion: light-dark(#f2a516, #f5b638);
  --idle: light-dark(#d6336c, #f76a9b);
  --wire: light-dark(#9fd9d0, #1d5f58);
  --spark: light-dark(#0d7f72, #7ff0df);
  --edge: light-dark(#c3ccd2, #434c54);
  --night: light-dark(#eef0fb, #20233a);
  --night-ink: light-dark(#4d5596, #aab1f0);
  --glide: 350ms ease;
  font-variant-numeric: tabular-nums;
}

@media (prefers-reduced-motion: reduce) {
  :root { --glide: 0s }
}

html, body { background: var(--sidebar) }

.app { max-width: 1680px; margin: 0 auto; padding: 0 20px 32px }

.masthead { display: flex; flex-wrap: wrap; align-items: center; gap: 4px 16px; padding: 10px 0 }
.masthead h1 { display: flex; align-items: center; gap: 8px; margin: 0; font-size: 1.15rem }
.masthead h1 svg { width: 1.4em; height: 1.4em; color: var(--used) }

.app > main { display: grid; grid-template-columns: minmax(0, 1fr) 370px; gap: 16px; align-items: start }
.bench { display: grid; grid-template-columns: minmax(0, 1fr); gap: 12px }

.sheet { border: 1px solid var(--border); border-radius: 12px; background: var(--card); overflow: hidden }
.sheet [role=tabpanel] { margin: 0; padding: 0 }
.bench .sheet > header { padding: 14px 12px 10px }
.bench .sheet > header :is(h2, p) { margin: 0 }
.bench .sheet > header h2 { font-size: 1.1rem }
.sheet .data-table { --row-background: var(--card) }
.sheet :is(td, th):first-child { padding-left: 12px }
.sheet :is(td, th):last-child { padding-right: 12px }
.sheet > .hint { margin: 0; padding: 8px 12px; border-top: 1px solid var(--border) }
.hint { font-size: 0.8rem; color: var(--muted-foreground) }

.panel section { display: grid; grid-template-columns: minmax(0, 1fr); align-content: start; gap: 10px; padding: 14px 16px }
.panel section + section { border-top: 1px solid var(--border) }
.panel :is(h2, h3, p, ul, ol, dl) { margin: 0 }
.panel :is(ul, ol) { padding: 0; list-style: none }
.panel h2 { font-size: 1.1rem; line-height: 1.3; overflow-wrap: anywhere }
.panel h3 { font-size: 0.75rem; font-weight: 650; letter-spacing: 0.05em; text-transform: uppercase; color: var(--muted-foreground) }

.field-row { display: grid; grid-auto-flow: column; grid-auto-columns: minmax(0, 1fr); gap: 8px }
.facts { display: grid; grid-template-columns: minmax(0, 1fr); gap: 3px }
.supplies { width: 24rem; max-width: calc(100vw - 1rem) }

/* The panel on the right has the buttons that cause most toasts, so they keep out of its way. */
.toasts { --toasts-inset: auto auto 1rem 1rem; width: min(46rem, 100vw - 2rem) }

/* One from the last move could be hiding the supply that the next is aimed at. */
:root:has(.trying) .toasts { opacity: 0; pointer-events: none }

@media (max-width: 1420px) {
  .app { padding-inline: 12px }
  .app > main { grid-template-columns: minmax(0, 1fr) 330px; gap: 12px }
}

@media (max-width: 1260px) {
  .app > main { grid-template-columns: minmax(0, 1fr) }
  .app:has(.inspecting) { padding-bottom: 62dvh }
}

@media (max-width: 700px) {
  .app { padding-inline: 10px }
}
