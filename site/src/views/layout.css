/* layout.stet gives the order in each window, and why. */
.choices, .reports { align-content: start; gap: 12px; }
.choices { display: grid; }

/* The opening goes first and a strike's upshot sticks, so both need the whole column to move in. */
.parts { display: flex; flex-direction: column; gap: 12px 16px; }
.reports, section:not(.opening) { display: contents; }
.opening { order: -1; }

/* Past a phone's width, the reports stay together, below the choices or beside them if there's room. */
@media (width > 999px) {
  .parts:not(.dares-first) { display: grid; grid-template-columns: repeat(auto-fit, minmax(min(315px, 100%), 1fr)); }
  .parts:not(.dares-first) .reports { display: grid; }
  section:not(.opening) { display: block; }
}
