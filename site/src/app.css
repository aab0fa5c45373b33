/* The map is as large as it can be while the chord still fits below it. */
main {
  --map-width: max(620px, calc((100dvh - 222px) * 1000 / 680));
  display: grid;
  grid-template:
    "valley masthead" 36px
    "valley panel" auto
    "chord panel" 1fr
    / minmax(620px, var(--map-width)) minmax(340px, 440px);
  justify-content: center;
  gap: 8px 12px;
  min-height: 100dvh;
  padding: 12px;
}

.valley { grid-area: valley; align-self: start; overflow: hidden; border-radius: 14px; }

/* The zoom buttons go in the sky, where they hide nothing. */
.valley :global(div:has(> button)) { inset: 6px 6px auto auto; scale: 0.8; transform-origin: top right; }

/* The window is scrolled to whoever gets the focus, so the map can't still be gliding there. */
.valley :global(div:has(> .map .figure:focus)) { transition: none; }

.masthead { grid-area: masthead; display: flex; align-items: center; }
h1 { margin: 0 auto 0 4px; color: var(--gold); font-size: 1.4rem; font-style: italic; font-weight: 500; }

.panel {
  grid-area: panel;
  display: flex;
  flex-direction: column;
  gap: 12px;
  padding: 12px 14px;
  border-radius: 14px;
  background: var(--panel);
  overflow-y: auto;
  contain: size;
  scrollbar-width: thin;
}

/* views/layout.stet says which windows get a panel that's wide enough for two columns. */
@media screen {
  main.two-columns { grid-template-columns: minmax(620px, var(--map-width)) 700px; }
}

main.no-day { display: grid; grid-template: "masthead" 36px "notice" auto / minmax(0, 440px); place-content: center; }
.lost-day { display: grid; justify-items: start; gap: 12px; padding: 20px; border-radius: 14px; background: var(--panel); }
.lost-day h2 { font-size: 1.45rem; outline: none; }
.lost-day p { color: var(--muted-foreground); }

@media (max-width: 999px) {
  main { display: flex; flex-direction: column; justify-content: start; padding: 8px max(8px, 50vw - 320px); }
  h1 { font-size: 1.2rem; }
  .valley { align-self: stretch; }
  .panel { contain: none; overflow: visible; }
}

/* On a phone the map stays in view, so that no strike goes unseen. */
@media (max-width: 999px) and (orientation: portrait) {
  .valley { position: sticky; top: 0; z-index: 2; box-shadow: 0 6px 14px #171821; }
}
