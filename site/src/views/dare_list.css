.dares, .settled { display: grid; gap: 6px; }
.settled { margin-bottom: 8px; }

.dare {
  --tone: var(--muted-foreground);
  display: grid;
  grid-template-columns: auto 1fr;
  align-items: baseline;
  gap: 0 8px;
  padding-left: 9px;
  border-left: 3px solid var(--tone);
  font-size: 0.92rem;
  line-height: 1.2;
}

.won { --tone: var(--gold); }
.lost { --tone: #ff8f63; }
.standing { color: var(--tone); font-size: 0.85rem; text-align: end; }
.dare p { grid-column: span 2; }
.so-far, .aside { color: var(--muted-foreground); font-size: 0.85rem; font-style: italic; }

button { flex: none; }
.way { padding-left: 2em; font-size: 0.92rem; line-height: 1.4; list-style: decimal; }
.way li::marker { color: var(--muted-foreground); }
