.cursor line { stroke: var(--cursor); stroke-width: 2.2; stroke-dasharray: 14 7; }
.cursor rect { fill: var(--cursor); }
.cursor text { fill: var(--glass); font-size: 25px; font-weight: 700; text-anchor: middle; }

.cursor-knobs { --accent: #17709b; --dial-size: 44px; display: flex; flex-wrap: wrap; gap: 20px; padding-right: 12px; }
/* Only Cycles' light stands out from the cursors' knobs, so that it lines up with them. */
.cursor-knobs :global(.slot-cycles) { margin: -3px -4px -5px; }

@media (width < 840px) {
  .cursor-knobs { --dial-size: 40px; gap: 6px; padding-right: 0; }
}

@media (width < 360px) {
  .cursor-knobs { gap: 4px; }
}
