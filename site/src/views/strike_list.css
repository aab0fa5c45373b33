.things { display: grid; gap: 8px; }

li {
  display: grid;
  grid-template-columns: 42px 1fr;
  gap: 0 8px;
  padding: 9px 10px;
  border-radius: var(--radius);
  background: var(--raised);
}

.picture { display: grid; grid-row: span 2; place-items: center; color: var(--gold); }
.picture :global(svg) { width: 30px; height: 30px; stroke-width: 1.5; }
header { display: flex; flex-wrap: wrap; align-items: center; gap: 4px; }
h3 { margin-right: auto; font-size: 1.05rem; line-height: 1.2; }
.hearers { color: var(--muted-foreground); font-size: 0.875rem; line-height: 1.3; }
.hearers button { color: var(--cream); text-decoration: underline dotted; }

.strokes {
  display: grid;
  grid-column: span 2;
  grid-template-columns: 45px repeat(5, 1fr);
  align-items: center;
  gap: 5px;
  margin-top: 6px;
  font-size: 0.875rem;
}

.strokes button {
  min-height: 30px;
  padding: 0;
  border: 0;
  border-radius: 7px;
  background: var(--cream);
  color: var(--ink);
  font-weight: 700;
  box-shadow: 0 2px #a8925f;
}

.strokes button:hover { background: var(--gold); }
.strokes button:active { translate: 0 2px; box-shadow: none; }

@media (pointer: coarse) {
  .strokes button { min-height: 42px; }
}
