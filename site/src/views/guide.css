.prologue {
  display: grid;
  gap: 8px;
  padding: 14px 16px;
  border-radius: var(--radius);
  background: var(--cream);
  color: var(--ink);
  line-height: 1.35;
}

.prologue p:first-child::first-letter { initial-letter: 2; margin-right: 4px; color: #a5322e; font-weight: 700; }
.prologue button { color: #a5322e; font-weight: 700; text-decoration: underline; }

.instructions { width: min(34rem, 100vw - 1rem); }
h2 { color: var(--gold); font-size: 1.5rem; outline: none; }
h3 { margin: 14px 0 2px; font-size: 1.1rem; }
