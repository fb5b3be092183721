@import "stet/look";
@import "./layout.css";

@palette { color: #157a55; gray: neutral }

:root {
  --font-readout: ui-monospace, "SF Mono", Menlo, Consolas, "DejaVu Sans Mono", monospace;
  --bench: #151c20;
  --glass: #06130f;
  --paper: #fbf7ea;
  --ink: #22282b;
  --faint-ink: #555d60;

  /* Each of these marks one thing, wherever it appears. */
  --phosphor: #45f29b;
  --trigger: #ffb040;
  --cursor: #6fd3ff;
  --truth: #ff7ac3;
  --asked: #ffffff4d;
}

body { background: radial-gradient(ellipse at 55% 25%, #2a373d, var(--bench) 75%) no-repeat var(--bench); }
p { margin-block: 0; }

[role="tablist"] { overflow-x: auto; }
[role="tab"] { white-space: nowrap; }

.job-number {
  display: inline-grid;
  place-items: center;
  width: 1.6em;
  height: 1.6em;
  border: 1px solid;
  border-radius: 50%;
  font-size: 0.8em;
}
.job-number.done { border: 0; background: var(--phosphor); color: var(--glass); }

.eyebrow { color: var(--faint-ink); font-size: 0.7rem; font-weight: 600; letter-spacing: 0.08em; text-transform: uppercase; }
.aside { color: var(--faint-ink); font-size: 0.85rem; }

.grade-trusted { color: #17744d; }
.grade-flagged { color: #9c5400; }
.grade-misled, .grade-misread { color: #b3261e; }

.asked { fill: var(--asked); }

[data-tip] { cursor: help; }
