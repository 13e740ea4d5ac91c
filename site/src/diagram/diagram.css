.scroller {
  overflow-x: auto;
  padding: 14px 12px;
  background: radial-gradient(var(--border) 1px, transparent 1px) 0 0 / 18px 18px;
}

.tree {
  position: relative;
  height: var(--height);
  min-width: calc(var(--width) * 0.94);
  font-size: 0.82rem;
  line-height: 1.25;
}

.tree > svg { position: absolute; inset: 0; width: 100%; height: 100%; max-width: none; overflow: visible }

.wire path {
  fill: none;
  vector-effect: non-scaling-stroke;
  stroke: var(--input);
  stroke-dasharray: 2 4;
  transition: d var(--glide), stroke-width var(--glide);
}

.wire.live path { stroke: var(--wire); stroke-dasharray: none }

.wire.traced path:first-child { stroke: var(--used) }
.wire.live.traced .current { stroke: var(--card) }

.wire.live .current {
  stroke: var(--spark);
  stroke-width: 2.5;
  stroke-linecap: round;
  stroke-dasharray: 0 18;
  animation: current 1.4s linear infinite;
}

@keyframes current { to { stroke-dashoffset: -18 } }

.box {
  position: absolute;
  left: var(--x);
  top: var(--y);
  width: var(--share);
  translate: 0 -50%;
  transition: top var(--glide), left var(--glide), width var(--glide);
}

.node {
  display: grid;
  align-items: center;
  width: 100%;
  padding: 1px 8px;
  border: 1px solid var(--edge);
  border-radius: 8px;
  background: var(--card);
  box-shadow: 0 1px 2px #0000000f;
  text-align: start;
}

.node:hover { border-color: var(--ring) }
.node[aria-pressed=true] { border-color: var(--ring); box-shadow: 0 0 0 2px var(--ring) !important }
.node b { font-weight: 600; line-height: 14px; overflow-wrap: anywhere; white-space: normal }
.node small { font-size: 0.74rem; color: var(--muted-foreground); white-space: nowrap }

.battery {
  position: relative;
  height: 168px;
  align-content: start;
  justify-items: center;
  grid-template-rows: auto auto auto 1fr;
  gap: 1px;
  padding: 12px 0 10px;
  border: 2px solid var(--used);
  border-radius: 14px;
  background: linear-gradient(to top, var(--wire) var(--charge), var(--card) var(--charge));
}

.battery::before {
  content: "";
  position: absolute;
  top: -9px;
  width: 34px;
  height: 8px;
  border-radius: 4px 4px 0 0;
  background: var(--used);
}

.battery small { color: inherit }
.left { display: grid; justify-items: center; align-self: end }
.left strong { font-size: 1.2rem }

.regulator {
  min-height: 46px;
  padding-block: 2px;
  grid-template-columns: minmax(0, 1fr) 38px;
  align-content: center;
  gap: 2px 4px;
  --bar-height: 6px;
}

.volts { justify-self: end; font-size: 0.74rem; font-weight: 600; white-space: nowrap; color: var(--primary-text) }
.state { display: flex; align-items: center; gap: 4px }

.regulator.asleep { border-style: dashed; background: var(--night); box-shadow: none; color: var(--night-ink) }
.asleep .volts, .asleep .state { color: inherit }

.component {
  min-height: 29px;
  grid-template-columns: 116px minmax(0, 1fr) 42px 60px;
  gap: 6px;
  --bar-height: 10px;
  --bar-track: transparent;
}

.component.off { color: var(--muted-foreground); background: var(--muted); border-color: var(--border); box-shadow: none }
.component.off b { font-weight: 400 }
.markup { justify-self: end; font-size: 0.72rem; color: var(--muted-foreground) }
.markup.high { padding: 1px 4px; border-radius: 4px; font-weight: 650; color: var(--destructive); background: var(--destructive-soft) }
.leaking { grid-column: 3; justify-self: end }
.cost { grid-column: 4; justify-self: end; white-space: nowrap }

/* A pin sits where the wire meets its box, and takes no room from the name. */
.pin {
  position: absolute;
  left: calc(var(--indent, 0px) - 14px);
  top: calc(50% - 9px);
  display: grid;
  place-items: center;
  width: 18px;
  height: 18px;
  border-radius: 50%;
  background: var(--foreground);
  color: var(--card);
}

.pin > :global(svg) { width: 12px; height: 12px }

.box > .node.faulty { border: 2px solid var(--destructive); background: var(--destructive-soft) }

.invitation { position: absolute; top: 50%; left: 18%; margin: 0; translate: 0 -50%; font-size: 1rem; color: var(--muted-foreground) }

.movable .node { cursor: grab; user-select: none; -webkit-touch-callout: none }
.trying .box:not(.held) .component, .box:has(> :global(.offer.barred)) .node { opacity: 0.4 }
.held .node { outline: 2px dashed var(--ring); outline-offset: 1px }
.box:has(> :global(.offer.aimed)) .node { opacity: 1; outline: 3px solid var(--ring) }
.box:has(> :global(.offer.aimed.barred)) .node { outline-color: var(--destructive) }
.box:has(> :global(.offer.sleeper)) .node { opacity: 1; outline: 2px solid var(--night-ink); background: var(--night) }

@media not (max-width: 700px) {
  .tight :is(.regulator, .component) { padding-inline: 6px; gap: 0 4px }
  .tight .regulator { min-height: 54px; grid-template-areas: "name name" "volts ." "state state" }
  .tight .regulator b { grid-area: name }
  .tight .volts { grid-area: volts; justify-self: start }
  .tight .state { grid-area: state }
  .tight .component { grid-template-columns: 110px minmax(0, 1fr) 42px 60px }
}

/* A phone has no room for the wires, so there the tree is an outline. */
@media (max-width: 700px) {
  .scroller { padding: 12px 10px; background: none }
  .tree { height: auto; min-width: 0 }
  .tree > svg { display: none }
  .invitation { position: static; translate: none; padding-top: 12px }

  .box {
    position: relative;
    inset: auto;
    width: auto;
    translate: none;
    --indent: calc(var(--depth) * 12px);
    padding: 2px 0 2px var(--indent);
    background: repeating-linear-gradient(to right, transparent 0 4px, var(--wire) 4px 6px, transparent 6px 12px)
      0 0 / var(--indent) 100% no-repeat;
  }

  .component { min-height: 36px; grid-template-columns: minmax(0, 1fr) 64px 40px 58px }
  .regulator:not(.asleep) { background: var(--selected) }
  .battery { display: flex; gap: 10px; height: 44px; padding: 0 10px; border-radius: 10px }
  .battery { background: linear-gradient(to right, var(--wire) var(--charge), var(--card) var(--charge)) }
  .battery::before { display: none }
  .left { margin-left: auto; align-self: center; justify-items: end; line-height: 1.05 }
  .left strong { font-size: 1rem }
}

@media (prefers-reduced-motion: reduce) {
  .wire.traced path:first-child { stroke: var(--used) }

.wire.live .current { display: none }
}
