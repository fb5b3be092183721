/* layout.css counts on this screen's border, padding and height, and shrinks it on a sideways phone. */
.screen {
  position: relative;
  container-type: inline-size;
  padding: 8px 6px;
  border: 7px solid #23282b;
  border-radius: 18px;
  background: var(--glass);
  box-shadow: inset 0 0 14px #000, 0 1px 0 #fff9, 0 -1px 0 #0005;
  color: #b4cfc5;
  font-family: var(--font-readout);
  user-select: none;
}

svg { display: block; width: 100%; cursor: ew-resize; touch-action: none; }
.measures-voltage, .marker path, .marker text { cursor: ns-resize; }
polyline { fill: none; stroke: var(--phosphor); stroke-linejoin: round; stroke-linecap: round; }
text { text-anchor: middle; }

.trace { stroke: #b2ffd6; stroke-width: 3.2; }
.halo { stroke-width: 11; opacity: 0.26; }
.afterglow { stroke-width: 3.2; }
/* These are opaque, so that where several overlap they don't add up to a bright one. */
.faint { stroke: #1d6b47; stroke-width: 3.2; }
.notice { fill: var(--trigger); font-size: 32px; }
.lead-in { fill: var(--glass); opacity: 0.5; }

.truth { fill: var(--truth); stroke: var(--truth); stroke-width: 9; stroke-linejoin: round; opacity: 0.62; }
.asked { opacity: 0.5; }
.revealed .halo { stroke: var(--glass); stroke-width: 5; opacity: 0.8; }
.revealed .trace { stroke: var(--phosphor); }
.blurred { stroke-width: 1; opacity: 0.45; }

.legend { margin: 2px 0 0; color: #7f968e; font-size: clamp(0.66rem, 2.7vw, 0.72rem); text-align: center; }
.revealed .legend { color: var(--truth); }
.legend :global(.room > *)::before { content: ""; display: inline-block; width: 18px; margin-right: 6px; border-top: 3px solid; vertical-align: middle; }

.graticule { stroke: #24423b; stroke-width: 1.6; }
.ticks { stroke-width: 14; stroke-dasharray: 2 18; }

.marker { fill: currentColor; }
.marker text { fill: var(--glass); font-size: 24px; font-weight: 700; }
.ground { color: var(--phosphor); }
.level { color: var(--trigger); }
.level line { stroke: currentColor; stroke-width: 2; stroke-dasharray: 3 9; opacity: 0.8; }
.level circle, .beyond path { fill: none; stroke: currentColor; stroke-width: 3; }
.beyond text { fill: currentColor; }
.beyond line, .beyond circle { display: none; }

.trigger-place { fill: var(--trigger); stroke: var(--trigger); stroke-linejoin: round; }
.trigger-place line { stroke-width: 2; stroke-dasharray: 3 9; opacity: 0.8; }
.pointer { fill: none; stroke-width: 3; }

.readouts {
  display: flex;
  justify-content: space-between;
  padding: 0 12px;
  font-size: clamp(0.66rem, 2.7vw, 0.82rem);
  white-space: nowrap;
}
#gap { color: var(--cursor); }
.vertical { color: var(--phosphor); }
.trigger, #delay { color: var(--trigger); }

#trigger-state { padding: 0 0.6em; border: 1px solid; border-radius: 4px; color: var(--trigger); }
#trigger-state.locked { border-color: var(--phosphor); background: var(--phosphor); color: var(--glass); }

@media (width < 560px) {
  .trace, .afterglow, .faint { stroke-width: 5; }
}

/* The longest readouts need two rows here. They always have them, so that the trace stays put.
   The 548px in layout.css follows from this width. */
@container (width < 490px) {
  .readouts { display: grid; grid-template-columns: auto auto; justify-items: start; line-height: 1.25; }
  #trigger-state { grid-column: 1 / -1; }
  .trigger, .scales :nth-child(even) { justify-self: end; }
}
