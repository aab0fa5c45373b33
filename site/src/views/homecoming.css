.invitation {
  display: flex;
  align-items: center;
  justify-content: space-between;
  padding: 10px 10px 10px 16px;
  border-radius: var(--radius);
  background: var(--gold);
  color: var(--ink);
  box-shadow: 0 0 24px #f0bd5566;
  animation: appear 1.5s;
}

.invitation p { font-size: 1.2rem; font-style: italic; }
.invitation button { background: var(--ink); color: var(--cream); }

.home-bell { flex: none; height: 112px; margin-top: 6px; }
.swinging { animation: swing 2.4s ease-in-out 3; }

@keyframes swing {
  25% { rotate: 12deg; }
  75% { rotate: -12deg; }
}

h2 { color: var(--gold); font-size: 2.2rem; font-style: italic; font-weight: 500; text-align: center; outline: none; }
.epilogue { line-height: 1.35; animation: appear 1.5s; }
.score { color: var(--gold); font-size: 1.1rem; font-style: italic; }
.choices { display: flex; flex-wrap: wrap; gap: 6px; }
.choices button { flex: 1; }
.day-buttons { width: 100%; }

.chapter { margin-inline: -14px; padding: 10px 14px; border-top: 1px solid #3a3e50; transition: background 0.4s; }
.playing { background: var(--raised); box-shadow: inset 3px 0 var(--gold); }
header { display: flex; align-items: center; justify-content: space-between; }
h3 { font-size: 1.05rem; }
h3 span { display: block; }

.disturbance { display: flex; gap: 8px; margin-top: 7px; font-size: 0.92rem; line-height: 1.25; }
small { color: var(--muted-foreground); font-size: 0.8rem; font-style: italic; }
