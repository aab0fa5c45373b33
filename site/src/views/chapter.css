.chapter { margin-inline: -14px; padding: 10px 14px; border-top: 1px solid #3a3e50; transition: background 0.4s; }
.playing { background: var(--raised); box-shadow: inset 3px 0 var(--gold); }
header { display: flex; align-items: center; justify-content: space-between; }
h3 { font-size: 1.05rem; }
h3 span { display: block; }

.disturbance { display: flex; gap: 8px; margin-top: 7px; font-size: 0.92rem; line-height: 1.25; }
small { color: var(--muted-foreground); font-size: 0.8rem; font-style: italic; }
