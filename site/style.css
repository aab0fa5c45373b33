@import "stet/look";

@palette { color: #e8b04a; gray: cool }

/* Each view's own styles are in the sheet beside it. */
:root {
  --font-sans: "Iowan Old Style", "Palatino Linotype", Palatino, Georgia, "Liberation Serif", serif;
  --font-heading: var(--font-sans);
  --font-size: 16px;
  --radius: 10px;
  --gold: #f0bd55;
  --cream: #fbf3df;
  --ink: #2b2733;
  --panel: #22242f;
  --raised: #2e3140;
}

body { background: #171821; }
