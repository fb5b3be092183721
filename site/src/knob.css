.knob {
  display: grid;
  grid-template-columns: auto auto auto;
  place-content: center;
  place-items: center;
  gap: 3px 4px;
  user-select: none;
}

.name, .shown { grid-column: 1 / -1; font-size: 0.75rem; line-height: 1.2; white-space: nowrap; }
.name { font-weight: 600; }
.shown { margin-top: 2px; font-family: var(--font-readout); }

.dial {
  width: var(--dial-size, 54px);
  aspect-ratio: 1;
  border-radius: 50%;
  box-shadow: 0 3px 5px #0007, 0 0 0 2px #0002;
  cursor: grab;
  touch-action: none;
}
.dial:active { cursor: grabbing; }

/* From the top down, the layers are the pointer, the colored face and the ribbed rim. */
.cap {
  height: 100%;
  border-radius: 50%;
  background:
    linear-gradient(#fff, #fff) 50% 3% / 3px 38% no-repeat,
    radial-gradient(closest-side, var(--accent) 68%, #14181a 72% 80%, transparent 82%),
    repeating-conic-gradient(#1b2022 0 7.5deg, #464e52 0 15deg);
  pointer-events: none;
}

@media (prefers-reduced-motion: no-preference) {
  .cap { transition: rotate 70ms; }
}

button {
  display: grid;
  place-items: center;
  width: 26px;
  height: 26px;
  min-height: 0;
  padding: 0;
  border-radius: 50%;
  background: #00000014;
  font-size: 0.8rem;
  touch-action: manipulation;
}
button:hover:enabled { background: #00000030; }
