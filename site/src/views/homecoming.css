.home-bell { flex: none; height: 112px; margin-top: 6px; }
.swinging { animation: swing 2.4s ease-in-out 3; }

@keyframes swing {
  25% { rotate: 12deg; }
  75% { rotate: -12deg; }
}

h2 { color: var(--gold); font-size: 2.2rem; font-style: italic; font-weight: 500; text-align: center; outline: none; }
.epilogue { line-height: 1.35; animation: appear 1.5s; }
.score { color: var(--gold); font-size: 1.1rem; font-style: italic; }
