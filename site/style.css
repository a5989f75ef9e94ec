@import "stet/look";

@palette { color: #0b7261; gray: warm }

:root {
  --font-size: 15px;
  --font-heading: "Iowan Old Style", Charter, Georgia, "Liberation Serif", serif;
  --radius: 0.6rem;

  --paper: light-dark(#faf5ec, #141210);
  --cell: light-dark(#f6f1e7, #2a2622);
  --hatch: light-dark(#e4dccd, #3d3832);

  /* Each plan keeps one color wherever it's drawn. */
  --best: light-dark(#0b7261, #58d1b8);
  --nearest: light-dark(#bb4318, #ff9a70);
  --forced: light-dark(#6a41c2, #bda2ff);
  --real: light-dark(#1d56b8, #8db8ff);
  --best-tint: color-mix(in srgb, var(--best) 16%, var(--card));

  --line: light-dark(#f0a800, #e0a020);
  --line-text: light-dark(#8f5d00, #f2c261);

  /* The drawing of the pairs uses these too, to line up with the worksheet's rows. */
  --row-height: 3.1rem;
  --head-height: 2.25rem;
}

body { background: var(--paper); }

main {
  display: grid;
  grid-template-columns: minmax(0, 1fr);
  gap: 2.25rem;
  max-width: 76rem;
  margin-inline: auto;
  padding: 2.25rem clamp(0.6rem, 3vw, 2rem) 4rem;
}

h1, h2, h3 { font-family: var(--font-heading); letter-spacing: -0.01em; }
h1 { font-size: clamp(2rem, 5vw, 3.1rem); line-height: 1.1; }
h3 { font-size: 1.35rem; }
h1, h2, h3, p { margin: 0; }

.masthead { display: grid; gap: 0.5rem; }
.lede { max-width: 44rem; color: var(--muted-foreground); font-size: 1.1rem; }

.eyebrow {
  color: var(--nearest);
  font-size: 0.8rem;
  font-weight: 700;
  letter-spacing: 0.1em;
  text-transform: uppercase;
}

.chapter { display: grid; grid-template-columns: minmax(0, 1fr); gap: 0.9rem; scroll-margin: 1rem; }
.chapter h2 { display: flex; align-items: center; gap: 0.65rem; font-size: 1.6rem; }

.chapter-number {
  display: grid;
  flex: none;
  place-items: center;
  width: 1.8rem;
  height: 1.8rem;
  border-radius: 50%;
  background: var(--foreground);
  color: var(--paper);
  font: 700 0.95rem var(--font-sans);
}

.panel {
  display: flex;
  flex-direction: column;
  gap: 1rem;
  min-width: 0;
  padding: clamp(0.75rem, 2vw, 1.4rem);
  border: 1px solid var(--border);
  border-radius: 1rem;
  background: var(--card);
  overflow-wrap: anywhere;
}

/* This panel says how to fill a section that has nothing to show yet. */
.panel.vacant {
  align-items: center;
  justify-content: center;
  gap: 0.5rem;
  border: 2px dashed var(--hatch);
  background: none;
  color: var(--muted-foreground);
  text-align: center;
}

.vacant svg { width: 2rem; height: 2rem; color: var(--rival); }

.two-panels { display: grid; grid-template-columns: minmax(0, 8fr) minmax(0, 7fr); gap: 1rem; }
.many-orders .two-panels { grid-template-columns: minmax(0, 1fr); }

@media (width < 56rem) {
  .two-panels { grid-template-columns: minmax(0, 1fr); }
}

/* A name is never cut short. It takes the room that it needs, and wraps if its place has less. */
.name {
  display: block;
  width: max-content;
  max-width: var(--name-width);
  line-height: 1.15;
  overflow-wrap: anywhere;
  white-space: normal;
}

/* There's always room for a courier's name and an order's, side by side. */
.scroller {
  --name-width: min(15rem, 50cqi - 2.25rem);

  container-type: inline-size;
  overflow-x: auto;
  scroll-padding-inline-start: calc(min(15rem, 50% - 2.25rem) + 0.6rem);
}

[role="tablist"] { flex-wrap: wrap; row-gap: 0; }
[role="tab"] { max-width: 100%; height: auto; white-space: normal; }

/* Every table of couriers by orders has this look. */
.matrix {
  display: table;
  width: 100%;
  border: 0;
  border-collapse: separate;
  border-spacing: 0;
  font-variant-numeric: tabular-nums;
}

.matrix tr { background: none; }
.matrix :where(th, td) { padding: 0; border: 0; text-align: center; vertical-align: middle; white-space: nowrap; }
.matrix thead tr { height: var(--head-height); }
.matrix tbody tr { height: var(--row-height); }

.matrix th {
  background: none;
  color: var(--foreground);
  font-size: 0.9rem;
  font-weight: 600;
}

.matrix th.muted { color: var(--muted-foreground); font-style: italic; font-weight: 400; }
.matrix thead th { width: calc(100% / var(--columns)); min-width: 2.9rem; padding-inline: 0.2rem; }
.matrix thead .name { margin-inline: auto; }
.matrix tbody .name { margin-inline-start: auto; }

/* The couriers' names stay in view while a wide table scrolls. */
.matrix tr > :first-child {
  position: sticky;
  left: 0;
  z-index: 2;
  min-width: clamp(4rem, 9vw, 6.5rem);
  padding-inline-end: 0.6rem;
  background: var(--card);
  text-align: end;
}

/* A laptop then has room for twelve order numbers. */
.many-orders .matrix thead th { font-size: 0.8rem; }
.many-orders .matrix tr > :first-child { min-width: 4rem; }

/* Only the names set the columns' widths, so that they stay still as the numbers change. */
.matrix :is(td.cell, tfoot td) { max-width: 0; }

:where(.matrix) td.cell { border: 1.5px solid var(--card); }
.cell { position: relative; border-radius: 0.5rem; background-color: var(--cell); font-size: 1.05rem; }

.cell.crossed {
  background-image: repeating-linear-gradient(135deg, transparent 0 5px, var(--hatch) 5px 7px);
  color: var(--muted-foreground);
}

#force { --rival: var(--forced); }
#nearest { --rival: var(--nearest); }
#real { --rival: var(--real); }

.cell.picked { background-color: var(--rival); color: var(--card); font-weight: 700; }

/* Beside a rival, the best plan is outlined. The table of times fills it in instead. */
:where(#force, #nearest, #real) .cell.best {
  box-shadow: inset 0 0 0 2px var(--best), inset 0 0 0 4px var(--card);
}

@keyframes fade-in { from { opacity: 0; } }

@media (prefers-reduced-motion: reduce) {
  *, ::before, ::after { animation: none !important; transition: none !important; }
}
