.masthead { display: flex; align-items: center; gap: 4px 8px; }
h1 { margin: 0 8px 0 0; font-size: 1.3rem; white-space: nowrap; }

.tagline, .finished { flex: 1; font-size: 0.88rem; }
.tagline { color: #a7b4b9; }
.finished { display: flex; align-items: center; gap: 6px; color: var(--phosphor); font-weight: 600; }

.paper { --card: var(--paper); width: min(54rem, 100vw - 24px); max-width: none; background: var(--paper); color: var(--ink); }
/* The manual needs this to fit a window that's 800 tall. */
.broad { width: min(70rem, 100vw - 24px); }
.paper-top { display: flex; align-items: center; justify-content: space-between; }
h2 { margin: 0; font: 700 1.5rem Georgia, serif; }

@media (width < 960px) {
  .masthead { flex-wrap: wrap; column-gap: 0; }
  h1 { margin-right: auto; font-size: 1.1rem; }
  .tagline { display: none; }
  .finished { flex-basis: 100%; order: 1; }
}
