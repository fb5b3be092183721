.manual { display: grid; grid-template-columns: repeat(auto-fit, minmax(min(19rem, 100%), 1fr)); gap: 0 32px; font-size: 0.88rem; }

h3 { margin: 14px 0 6px; font-size: 1rem; }
p, ol, ul { margin: 0 0 8px; }

dl { display: grid; grid-template-columns: auto 1fr; gap: 8px 14px; margin: 0; }
dt { color: inherit; font-weight: 700; }
dd { margin: 0; }
