.board {
  grid-area: chord;
  display: flex;
  flex-wrap: wrap;
  align-items: center;
  align-content: center;
  justify-content: space-between;
  gap: 4px 18px;
  padding: 10px 16px;
  border-radius: 14px;
  background: var(--panel);
}

.summary { display: grid; justify-items: start; gap: 6px; width: 130px; }
h2 { font-size: 1.3rem; }
.bells-left { min-height: 3.8em; color: var(--muted-foreground); font-size: 0.92rem; line-height: 1.25; }

.memory { display: grid; grid-template-columns: repeat(3, auto); gap: 4px; padding-top: 26px; }
.caption { grid-column: span 3; margin-top: 13px; color: var(--muted-foreground); font-size: 0.85rem; text-align: center; }

.note {
  position: relative;
  flex: none;
  width: 38px;
  border: 1px solid #6b6f82;
  border-radius: 11px;
  background: var(--panel);
  font-size: 0.82rem;
  font-variant-numeric: lining-nums;
  line-height: 20px;
  text-align: center;
  transition: all 0.8s;
}

.is-yours { border-color: var(--gold); background: var(--gold); color: var(--ink); font-weight: 700; box-shadow: 0 0 10px #f0bd5588; }
.is-not_yours { border-color: transparent; background: none; color: #989cad; text-decoration: line-through; }

.bells { display: grid; flex: 1 1 290px; grid-template-columns: repeat(5, minmax(0, 90px)); justify-content: space-around; gap: 6px; }
li { position: relative; display: grid; justify-items: center; gap: 4px; padding-top: 26px; }

li .note { max-width: 58%; }

li svg {
  position: absolute;
  top: 0;
  width: 100%;
  height: 140px;
  fill: #6a5230;
  stroke: #d5a651;
  stroke-width: 1.5;
  transition: fill 0.8s, stroke 0.8s;
}

li:hover svg { stroke: var(--cream); }
li button { margin-top: 13px; font-size: 0.85rem; }

/* The whole bell is its button. */
li button::after { content: ""; position: absolute; inset: 0; }

.ruled-out svg { fill: transparent; stroke: #4a4e60; }
.ruled-out .note { opacity: 0.55; box-shadow: none; }
.ruled-out button { color: #989cad; text-decoration: line-through; }
