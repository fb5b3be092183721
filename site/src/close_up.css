.close-up { max-width: 420px; margin: 0; padding: 12px 12px 6px; border-radius: 8px; background: var(--glass); }

svg { display: block; width: 100%; overflow: visible; stroke-linejoin: round; }
polygon { fill: var(--truth); stroke: var(--truth); stroke-width: 5; opacity: 0.85; }
polyline { fill: none; stroke: var(--phosphor); stroke-width: 3.5; }
circle { fill: var(--phosphor); stroke: var(--glass); stroke-width: 2; }

figcaption { display: flex; flex-wrap: wrap; justify-content: space-between; gap: 0 8px; margin-top: 8px; font-size: 0.7rem; }
.signal { color: var(--truth); }
.samples { color: var(--phosphor); }
.pointed-out { flex-basis: 100%; color: #e6ecea; }
.pointed-out::before { content: ""; display: inline-block; width: 0.9em; height: 0.9em; margin-right: 6px; background: var(--asked); vertical-align: -0.1em; }
