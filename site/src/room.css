.room { display: grid; }
.room > * { grid-area: 1 / 1; }

.stand-in { visibility: hidden; }
.stand-in::after { content: attr(data-text); }
