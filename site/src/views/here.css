.here { display: flex; flex-wrap: wrap; align-items: baseline; justify-content: space-between; }
.here h2 { font-size: 1.45rem; outline: none; }
.here p { width: 100%; color: var(--muted-foreground); font-size: 0.92rem; font-style: italic; }
