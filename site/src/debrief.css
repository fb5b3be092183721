.stamp {
  position: absolute;
  top: 16px;
  right: 12px;
  padding: 1px 8px;
  border: 4px double;
  border-radius: 6px;
  font-size: 0.95rem;
  font-weight: 800;
  letter-spacing: 0.06em;
  text-transform: uppercase;
  rotate: 8deg;
}

@media (prefers-reduced-motion: no-preference) {
  .stamp { animation: thump 220ms ease-in; }
}
@keyframes thump { from { opacity: 0; scale: 1.5; } }

#summary { font-weight: 600; }
#error { margin-top: -8px; }

.comparison { display: grid; grid-template-columns: 1fr 1fr; gap: 8px; margin: 0; }
.comparison div { display: block; }
.comparison dd { margin: 0; font: 700 1.3rem/1.3 var(--font-readout); white-space: nowrap; }
.said { color: #125d82; }
.real { color: #b01c6e; }

.finding { font-size: 0.85rem; }
.finding h3 { margin: 0 0 3px; font-size: inherit; }
.finding mark { padding: 1px 4px; border-radius: 4px; background: #ffe9a3; white-space: nowrap; }
.remark { font: italic 1.05rem/1.4 Georgia, serif; }

.explore { margin-top: auto; }
.next-steps { display: flex; gap: 8px; }
.next-steps button { flex: auto; }
