@import "stet/look";

@palette { color: #157a55; gray: neutral }

:root {
  --font-readout: ui-monospace, "SF Mono", Menlo, Consolas, "DejaVu Sans Mono", monospace;
  --bench: #151c20;
  --glass: #06130f;
  --paper: #fbf7ea;
  --ink: #22282b;
  --faint-ink: #555d60;

  /* Each of these marks one thing, wherever it appears. */
  --phosphor: #45f29b;
  --trigger: #ffb040;
  --cursor: #6fd3ff;
  --truth: #ff7ac3;
  --asked: #ffffff4d;
}

body { background: radial-gradient(ellipse at 55% 25%, #2a373d, var(--bench) 75%) no-repeat var(--bench); }
p { margin-block: 0; }

.page {
  display: grid;
  grid-template-columns: minmax(0, 1fr);
  align-content: start;
  gap: 12px;
  /* The scope grows taller as it widens, so a short window gets a narrower page. */
  max-width: clamp(1200px, 132dvh + 330px, 1760px);
  min-height: 100dvh;
  margin: 0 auto;
  padding: 12px 20px 20px;
  background: none;
}

[role="tablist"] { overflow-x: auto; }
[role="tab"] { white-space: nowrap; }

.job-number {
  display: inline-grid;
  place-items: center;
  width: 1.6em;
  height: 1.6em;
  border: 1px solid;
  border-radius: 50%;
  font-size: 0.8em;
}
.job-number.done { border: 0; background: var(--phosphor); color: var(--glass); }

.bench { display: grid; grid-template-columns: clamp(300px, 26%, 380px) minmax(0, 1fr); gap: 22px; margin: 6px 0 0; padding: 0; }

/* A debrief with three findings is set closer, to fit a window that's 800 tall. */
#job-card:has(.finding ~ .finding ~ .finding) { gap: 8px; padding-block: 14px; line-height: 1.25; }

/* The manual is wider than the logbook, to fit that window too. */
dialog.paper:has(.manual) { width: min(70rem, 100vw - 24px); }

@media (width < 1080px) {
  html { scroll-padding: 8px 0 80px; }
  .page { padding-bottom: 88px; }
  .bench { grid-template-columns: minmax(0, 1fr); }
}

@media (width < 720px) {
  .page { gap: 4px; padding-inline: 10px; }
}

/* Here the scope's screen sticks to the top, so a focused control has to be scrolled clear of it. */
@media (width < 720px) and (orientation: portrait) {
  html:has(.scope :focus) { scroll-padding-top: calc(76vw + 62px); }
}

/* On a narrower screen, the readouts and a debrief's legend take two rows each. */
@media (width < 548px) and (orientation: portrait) {
  html:has(.scope :focus) { scroll-padding-top: calc(76vw + 92px); }
}

/* On a phone that's on its side, the scope's screen has the left of the window to itself, and all
   else scrolls beside it. That's left as wide as an upright phone, if the readouts allow. */
@media (568px <= width < 960px) and (height < 560px) {
  html { scroll-padding: 8px 0; }
  .page {
    --screen-side: clamp(280px, 100% - 346px, 105svh);
    gap: 4px;
    padding: 4px 10px 14px calc(var(--screen-side) + 10px);
  }
}

.eyebrow { color: var(--faint-ink); font-size: 0.7rem; font-weight: 600; letter-spacing: 0.08em; text-transform: uppercase; }
.aside { color: var(--faint-ink); font-size: 0.85rem; }

.grade-trusted { color: #17744d; }
.grade-flagged { color: #9c5400; }
.grade-misled, .grade-misread { color: #b3261e; }

.asked { fill: var(--asked); }

[data-tip] { cursor: help; }
