.clue { margin: 2px 0 6px; color: var(--gold); font-style: italic; }
.reactions { display: grid; gap: 6px; }
li { display: flex; gap: 8px; font-size: 0.92rem; line-height: 1.25; animation: appear 0.5s; }
