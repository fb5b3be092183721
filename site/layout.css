/* Where the card, the screen and the controls go, in each shape of window. The layouts run from the
   widest to the smallest, and a window gets all those that it matches.

   A view's own sheet comes after this one. So a rule here that overrides it names a parent too, as
   `.page .scope` does. */

/* Side by side: the card is to the left of the scope. */
.page {
  display: grid;
  grid-template-columns: minmax(0, 1fr);
  align-content: start;
  gap: 12px;
  /* The scope grows taller as it widens, so a short window gets a narrower page. */
  max-width: clamp(1200px, 132dvh + 330px, 1760px);
  min-height: 100dvh;
  margin: 0 auto;
  padding: 12px 20px 20px;
  background: none;
}
.bench { display: grid; grid-template-columns: clamp(300px, 26%, 380px) minmax(0, 1fr); gap: 22px; margin: 6px 0 0; padding: 0; }

/* Stacked: the card is above the scope. At this same width, job_card.css moves the answer to a bar
   along the bottom, so the page's end and a focused control both keep clear of that. */
@media (width < 1080px) {
  html { scroll-padding: 8px 0 80px; }
  .page { padding-bottom: 88px; }
  .bench { grid-template-columns: minmax(0, 1fr); }
}

/* Narrow: the controls are below the screen. */
@media (width < 720px) {
  .page { gap: 4px; padding-inline: 10px; }
  .page .scope { grid-template: "bezel" "apron" "controls" / minmax(0, 1fr); padding: 6px; }
}

/* Upright phone: the screen sticks to the top, so that it stays in sight while the knobs are turned.

   A focused control has to be scrolled clear of it. The trace is 76% as tall as it's wide, as
   plot.stet draws it, and the screen measures 76vw + 42px with its frame, readouts and legend. The
   other 20px are a gap. focus.tests checks that this is enough. */
@media (width < 720px) and (orientation: portrait) {
  .scope .bezel { position: sticky; top: 0; z-index: 1; }
  html:has(.scope :focus) { scroll-padding-top: calc(76vw + 62px); }
}

/* Inside a screen that's under 490px wide, screen.css gives the readouts two rows each, and a
   debrief's legend can wrap too. That adds 30px to the height above.

   548px is that 490px, and 29px on each side: 10 of the page's padding, 6 of the scope's, and the
   screen's own 7 of border and 6 of padding. */
@media (width < 548px) and (orientation: portrait) {
  html:has(.scope :focus) { scroll-padding-top: calc(76vw + 92px); }
}

/* Sideways phone: the screen is fixed to the left, and all else scrolls beside it. It stops short of
   560px tall, which is where the answer's bar in job_card.css starts. */
@media (568px <= width < 960px) and (height < 560px) {
  html { scroll-padding: 8px 0; }
  .page {
    /* The screen leaves 346px, which just holds the cursors' knobs and Cycles in a row of 312px,
       inside the scope's padding and the page's. But its readouts need it to be 280px wide, and
       beyond about 105svh the window's height would keep the trace from growing. */
    --screen-side: clamp(280px, 100% - 346px, 105svh);
    gap: 4px;
    padding: 4px 10px 14px calc(var(--screen-side) + 10px);
  }
  .page .scope { --dial-size: min(54px, 8vw); grid-template: "apron" "controls" / minmax(0, 1fr); padding: 6px; }
  .scope .bezel {
    position: fixed;
    inset: 0 auto 0 0;
    display: grid;
    align-content: center;
    width: var(--screen-side);
    padding: 4px;
    background: inherit;
  }

  /* The screen fits inside the bezel's padding, and the trace gets what the readouts leave. */
  .bezel .screen { display: flex; flex-direction: column; max-height: calc(100svh - 8px); }
  .screen #display { align-self: center; width: auto; height: 75cqw; min-height: 0; }
  .screen :is(.trace, .afterglow, .faint) { stroke-width: 5; }
  .screen :is(.readouts, .legend) { font-size: 0.66rem; }
}
