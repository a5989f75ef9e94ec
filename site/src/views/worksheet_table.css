.margin { min-width: clamp(2rem, 6vw, 3.4rem); max-width: 0; }
tfoot td { height: 2rem; }

.cut {
  color: var(--line-text);
  font-size: 0.85rem;
  font-weight: 700;
  white-space: nowrap;
}

.value {
  position: relative;
  z-index: 1;
  display: inline-grid;
  place-items: center;
  min-width: 2.1rem;
  height: 2.1rem;
  border-radius: 2rem;
  transition: background-color 0.3s, color 0.3s;
  animation: fade-in 0.5s;
}

.value.long { padding-inline: 0.25rem; color: var(--foreground); font-size: 0.8rem; }

del {
  position: absolute;
  inset: 1px auto auto 4px;
  color: var(--muted-foreground);
  font-size: 0.7rem;
}

.forced { --best: var(--forced); box-shadow: inset 0 0 0 2px var(--forced); }
.stand-in { background: none; color: var(--muted-foreground); }
.zero .value { background: var(--best-tint); color: var(--best); font-weight: 700; }
.smallest .value { outline: 3px solid var(--line); font-weight: 700; }
.paired .value { background: var(--best); color: var(--card); font-weight: 700; }
.finished .cell:not(.paired) { color: var(--muted-foreground); }

/* A pair that only holds a place is hollow. */
.paired:is(.crossed, .stand-in) .value {
  background: var(--card);
  color: var(--muted-foreground);
  outline: 2px dashed currentColor;
  outline-offset: -2px;
}

/* The covering lines are drawn as strokes of a highlighter, a cell at a time. */
.row-line::before,
.column-line::after {
  content: "";
  position: absolute;
  background: color-mix(in srgb, var(--line) 38%, transparent);
  animation: fade-in 0.5s;
}

.row-line::before { inset: calc(50% - 0.5rem) -1.5px; }
.column-line::after { inset: -1.5px calc(50% - 0.5rem); }
