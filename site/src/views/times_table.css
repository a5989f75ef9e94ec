.corner {
  padding-inline-end: 0.6rem;
  color: var(--muted-foreground);
  font-size: 0.7rem;
  line-height: 1.2;
  text-align: end;
}

.margin { min-width: 2.1rem; }
.remove { color: var(--muted-foreground); opacity: 0.6; }
.remove:is(:hover, :focus-visible) { opacity: 1; }
.remove:disabled { opacity: 0.2; }

input,
.cell button {
  display: block;
  width: 100%;
  min-width: 0;
  padding: 0;
  border: 0;
  border-radius: 0.4rem;
  background: none;
  box-shadow: none;
  color: inherit;
  font: inherit;
  text-align: inherit;
}

thead th { position: relative; }
th input { position: absolute; inset: 0; height: 100%; }
tbody th input { padding-inline-end: 0.6rem; }
th input:not(:focus) { color: transparent; }
th:focus-within .name { opacity: 0; }

.cell > :is(input, button) { height: calc(var(--row-height) - 3px); }
.cell button { cursor: crosshair; }
input:hover, .cell button:hover { box-shadow: inset 0 0 0 2px var(--hatch); }
input:focus, .cell button:focus-visible { outline: 2px solid var(--foreground); outline-offset: -2px; }
input::placeholder { font-size: 0.8rem; opacity: 0.6; }

.cell { transition: background-color 0.3s; }
.best { background-color: var(--best); color: var(--card); font-weight: 700; }
.marked { box-shadow: inset 0 0 0 2px var(--real), inset 0 0 0 4px var(--card); font-weight: 700; }
.cell.marked :hover { box-shadow: none; }
