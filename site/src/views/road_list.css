header { display: flex; align-items: center; justify-content: space-between; margin: -6px 0 2px; }
.roads { display: grid; gap: 4px; }
li { display: grid; grid-template-columns: 122px 1fr; align-items: center; gap: 10px; min-height: 34px; }
p { color: var(--muted-foreground); font-size: 0.875rem; line-height: 1.2; }

li button {
  justify-content: start;
  gap: 6px;
  min-height: 32px;
  padding: 2px 8px;
  border: 1px solid var(--gold);
  border-radius: 16px;
  background: none;
  color: var(--gold);
  font-size: 0.92rem;
  line-height: 1;
  text-align: start;
  white-space: normal;
}

li button:enabled:hover { background: var(--gold); color: var(--ink); }
li button:disabled { border: 1px dashed #6b6f82; color: var(--muted-foreground); opacity: 1; }

@media (pointer: coarse) {
  li button { min-height: 42px; }
}
