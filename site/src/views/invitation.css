.invitation {
  display: flex;
  align-items: center;
  justify-content: space-between;
  padding: 10px 10px 10px 16px;
  border-radius: var(--radius);
  background: var(--gold);
  color: var(--ink);
  box-shadow: 0 0 24px #f0bd5566;
  animation: appear 1.5s;
}

.invitation p { font-size: 1.2rem; font-style: italic; }
.invitation button { background: var(--ink); color: var(--cream); }
