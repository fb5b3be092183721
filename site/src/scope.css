/* This is the scope in a wide window. layout.css rearranges it for smaller ones. */
.scope {
  display: grid;
  grid-template: "bezel controls" auto "apron controls" 1fr / minmax(0, 1fr) 272px;
  align-self: start;
  gap: 8px 12px;
  padding: 14px;
  border-radius: 20px;
  background: linear-gradient(#e6e3d8, #d2cec0);
  box-shadow: inset 0 2px 0 #fff, inset 0 -3px 0 #0002, 0 0 0 5px #40606f, 0 18px 36px #0009;
  color: var(--ink);
}

.bezel { grid-area: bezel; }
.controls { display: grid; grid-area: controls; }
/* Where three knobs leave too little room to read the lead's tag, the lead goes below them. */
.apron { display: flex; flex-wrap: wrap-reverse; grid-area: apron; align-items: center; justify-content: space-between; gap: 8px; }

.lead { flex: 1 1 70px; min-width: 0; max-width: 200px; mask: linear-gradient(#000 90%, transparent); }
.lead text { fill: var(--ink); font-weight: 700; text-anchor: middle; }
.socket { fill: #b9bcbc; stroke: #7d8283; stroke-width: 4; stroke-dasharray: 2 2; }
.plug { fill: #2a2f32; stroke: #eef0f0; stroke-width: 3; }
.cable { fill: none; stroke: #2a2f32; stroke-width: 8; }
.tag { fill: #ffd94a; stroke: #9b7f10; }

@media (width >= 1500px) {
  .scope { --dial-size: 72px; grid-template-columns: minmax(0, 1fr) 316px; }
}
