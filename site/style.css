@import "stet/look";

@palette { color: #e8b04a; gray: cool }

/* Each view's own styles are in the sheet beside it. */
:root {
  --font-sans: "Iowan Old Style", "Palatino Linotype", Palatino, Georgia, "Liberation Serif", serif;
  --font-heading: var(--font-sans);
  --font-size: 16px;
  --radius: 10px;
  --gold: #f0bd55;
  --cream: #fbf3df;
  --ink: #2b2733;
  --panel: #22242f;
  --raised: #2e3140;
}

main { background: #171821; }
dialog { background: var(--panel); }
h1, h2, h3, p, ul, ol { margin: 0; }
ul, ol { padding: 0; list-style: none; }
li { margin: 0; }

.kicker {
  color: var(--muted-foreground);
  font-size: 0.74rem;
  font-weight: 600;
  letter-spacing: 0.08em;
  text-transform: uppercase;
}

.button-row { display: flex; flex-wrap: wrap; gap: 6px; }
.button-row button { flex: 1; }

.means-dinner { --meaning: #f2c14e; }
.means-wedding { --meaning: #f7a8c4; }
.means-flood { --meaning: #7cc6ee; }
.means-fire { --meaning: #ff8f63; }
.means-wolf { --meaning: #8fd6b0; }
.means-storm { --meaning: #bba6f5; }
.means-funeral { --meaning: #dcdce0; }

.token {
  display: grid;
  flex: none;
  place-items: center;
  width: 24px;
  height: 24px;
  border-radius: 50%;
  background: var(--meaning);
  color: var(--ink);
}

.token svg { width: 14px; height: 14px; }

@keyframes appear { from { opacity: 0; } }

/* What's scrolled into view has to clear the map, which sticks to the top of a phone's screen,
   and a strike's upshot, which sticks to the bottom. */
@media (max-width: 999px) and (orientation: portrait) {
  html { scroll-padding-top: min(70vw, 450px); }
  html:has(.fresh) { scroll-padding-bottom: 70px; }
  html:has(.fresh .settled) { scroll-padding-bottom: 200px; }
}

@media (prefers-reduced-motion: reduce) {
  * { animation: none !important; transition: none !important; }
}
