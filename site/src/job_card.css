.job-card {
  position: relative;
  outline: none;
  display: flex;
  flex-direction: column;
  gap: 10px;
  padding: 18px 20px;
  border-radius: 4px;
  background: var(--paper);
  box-shadow: 3px 4px 0 #cfc8b2, 0 14px 28px #0008;
  color: var(--ink);
  font-size: 0.92rem;
  line-height: 1.45;
}
/* A debrief with three findings or more is set closer, so that three fit a window that's 800 tall. */
.crowded { gap: 8px; padding-block: 14px; line-height: 1.25; }

h2 { margin: -8px 0 0; font: 700 1.65rem/1.15 Georgia, serif; }
.question { font: italic 700 1.2rem/1.25 Georgia, serif; }

.hint-switch { margin-top: 6px; }
#hint { display: grid; grid-template-columns: auto 1fr; gap: 8px; padding: 10px; border-radius: 6px; background: #ffe9a3; }

.answer { display: grid; gap: 6px; margin-top: auto; padding-top: 12px; border-top: 1px dashed #0005; }
.answer :global(.room) { align-items: end; }
/* The reading is as tall in words as in figures. */
#reading { line-height: 2.5rem; }
.figure { color: #125d82; font: 700 2.1rem var(--font-readout); }

/* With the scope below the card, the answer moves to a bar that's always in reach.
   layout.css keeps room for it, and has a sideways phone's layout below this height. */
@media (width < 1080px) and (height >= 560px) {
  .answer {
    position: fixed;
    inset: auto 0 0;
    z-index: 2;
    grid-template-columns: 1fr auto;
    align-items: center;
    gap: 0 12px;
    padding: 8px 16px;
    border: 0;
    background: var(--paper);
    box-shadow: 0 -4px 14px #0008;
  }
  .answer button { grid-area: 1 / 2 / 3; }
  /* The bar can grow without moving anything. */
  .answer :global(.stand-in) { display: none; }
  #reading { line-height: 1.9rem; }
  .figure { font-size: 1.5rem; }
}
