.clue { margin: 2px 0 6px; color: var(--gold); font-style: italic; }
.reactions { display: grid; gap: 6px; }
li { display: flex; gap: 8px; font-size: 0.92rem; line-height: 1.25; animation: appear 0.5s; }

/* A phone has the news below the fold, so until the next move its upshot waits at the bottom. */
@media (max-width: 999px) and (orientation: portrait) {
  .fresh {
    position: sticky;
    bottom: 0;
    z-index: 1;
    margin: -8px -14px -4px;
    padding: 8px 14px 4px;
    background: var(--panel);
    box-shadow: 0 -4px 10px #171821;
  }
}
