.map { display: block; width: 100%; user-select: none; }

/* A replayed strike can be over in a second, so its sky can't take long to come. */
.ended { --sky-fade: 0.3s; }

text { text-anchor: middle; fill: var(--ink); }

.verge, .surface { fill: none; stroke-linecap: round; transition: all 0.6s; }
.verge { stroke: #a8925f; stroke-width: 12; }
.surface { stroke: #f4e6bd; stroke-width: 9; }
.shut .verge { opacity: 0; }
.shut .surface { stroke: #75674a; stroke-width: 3.5; stroke-dasharray: 1 9; }
.clearing { fill: #f4e6bd; stroke: #a8925f; }
.obstacle { transition: opacity 0.9s, translate 0.9s; }
.obstacle.cleared { opacity: 0; translate: 24px -14px; }
.prop { animation: appear 0.6s 0.6s backwards; }
.no-entry { fill: #c0392b; stroke: white; stroke-width: 2; }

.stop { cursor: pointer; }
.sign rect { fill: var(--cream); opacity: 0.8; transition: fill 0.3s; }
.sign text { font-size: 15px; font-weight: 600; }
.near rect { fill: var(--gold); opacity: 1; stroke: var(--ink); stroke-width: 1.5; }
.near:hover rect { fill: white; }

.figure { cursor: pointer; outline: none; transition: translate 1.1s ease-in-out; }
.halo { fill: transparent; transition: fill 0.2s; }
.figure:hover .halo { fill: #ffffff80; }
.figure:focus-visible .halo { fill: #ffffff80; stroke: var(--ink); stroke-width: 2; }
.figure text {
  font-size: 13px;
  font-style: italic;
  stroke: #e9edc8;
  stroke-width: 3;
  stroke-linejoin: round;
  paint-order: stroke;
}

.clapper { pointer-events: none; transition: translate 0.75s linear; }
.clapper ellipse { fill: var(--gold); stroke: white; stroke-width: 2; }
.clapper use { animation: hop 0.125s ease-out 6 alternate; }

@keyframes hop { to { translate: 0 -14px; rotate: 7deg; } }

.thought { color: var(--ink); animation: pop 0.4s cubic-bezier(0.3, 1.8, 0.6, 1); }
.thought path { fill: var(--meaning); stroke: var(--ink); stroke-width: 1.3; }

@keyframes pop { from { scale: 0; } }

@media (max-width: 560px) {
  .sign { scale: 1.4; translate: 0 -4px; }
  .figure, .clapper { scale: 1.3; }
  .figure text { font-size: 12px; }
}
