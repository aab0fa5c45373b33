.dares { display: grid; gap: 6px; }

li {
  --tone: var(--muted-foreground);
  display: grid;
  grid-template-columns: auto 1fr;
  align-items: baseline;
  gap: 0 8px;
  padding-left: 9px;
  border-left: 3px solid var(--tone);
  font-size: 0.92rem;
  line-height: 1.2;
}

.won { --tone: var(--gold); }
.lost { --tone: #ff8f63; }
.standing { color: var(--tone); font-size: 0.85rem; text-align: end; }
p { grid-column: span 2; }
.so-far { color: var(--muted-foreground); font-size: 0.85rem; font-style: italic; }
