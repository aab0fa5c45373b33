.villager { width: min(34rem, 100vw - 1rem); max-width: none; }
header { display: flex; align-items: center; gap: 14px; }
header div { flex: 1; }
h2 { font-size: 1.35rem; }
.portrait { flex: none; width: 68px; height: 68px; border-radius: 50%; background: #b7c987; }

.signals { display: grid; gap: 6px; padding-bottom: 20px; }
li { display: flex; align-items: center; gap: 10px; }
li p { flex: 1; line-height: 1.25; }
small { display: block; color: var(--gold); font-size: 0.875rem; font-style: italic; }

.chart { display: grid; grid-template-columns: repeat(13, minmax(0, 1fr)); gap: 2px; margin: 10px 0; }
.column { display: grid; grid-template-rows: repeat(5, 28px) 20px 24px; place-items: center; gap: 2px; border-radius: 5px; font-size: 0.78rem; }
.to-hand { outline: 2px solid var(--cream); font-weight: 700; z-index: 1; }

.guess {
  display: grid;
  place-items: center;
  place-self: stretch;
  border-radius: 4px;
  background: color-mix(in srgb, var(--meaning) 24%, transparent);
  color: color-mix(in srgb, var(--meaning) 40%, transparent);
}

.to-hand .guess { color: var(--meaning); }
.column .guess.exact { background: var(--meaning); color: var(--ink); }
.reach { font-size: 0.9rem; }
