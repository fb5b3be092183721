.panel { display: grid; gap: 8px; }

.group {
  display: grid;
  grid-template-columns: 1fr 1fr;
  grid-template-rows: auto 1fr;
  gap: 5px 4px;
  padding: 6px;
  border: 1px solid #0002;
  border-radius: 10px;
  background: #ffffff38;
}
.vertical { --accent: #17744d; }
.horizontal { --accent: #535f66; }
.trigger { --accent: #9c5400; }

h2 {
  grid-column: 1 / -1;
  margin: 0 4px;
  color: var(--accent);
  font-size: 0.68rem;
  letter-spacing: 0.14em;
  text-transform: uppercase;
}

.slot { display: grid; align-content: center; gap: 3px; padding: 3px 4px 5px; border-radius: 8px; }
.lit { background: #ffe9a3; box-shadow: 0 0 0 2px #c98a00, 0 0 14px #ffc933; }
.slot-sweep { grid-column: 1 / -1; justify-self: center; width: 50%; }
.name { font-size: 0.75rem; font-weight: 600; line-height: 1.2; text-align: center; }

.keys { display: flex; gap: 2px; }
.keys button {
  flex: auto;
  min-width: 0;
  min-height: 28px;
  padding: 0 3px;
  border: 1px solid #0004;
  border-radius: 5px;
  background: linear-gradient(#fbfaf5, #e2dfd4);
  box-shadow: 0 2px 0 #0004;
  font-size: 0.74rem;
}
.keys button[aria-pressed="true"] { translate: 0 2px; background: var(--accent); box-shadow: inset 0 2px 3px #0006; color: #fff; }
.stop { --accent: #b3261e; }
