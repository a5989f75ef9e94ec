/* If a name needs a taller row, every row gets one, so that the lines still meet their people. */
#drawing {
  --name-width: 100%;

  display: grid;
  grid-template-columns: minmax(7.25rem, auto) minmax(3.5rem, 1fr) minmax(8rem, auto);
  grid-template-rows: var(--head-height) repeat(var(--rows), 1fr);
}

.side { display: grid; grid-row: 1 / -1; grid-template: subgrid / minmax(0, 1fr); }
.side > small { align-self: center; color: var(--muted-foreground); }
.couriers { text-align: end; }

.person { display: flex; align-items: center; gap: 0.45rem; min-height: var(--row-height); }
.couriers .person { justify-content: end; }
.caption { min-width: 0; max-width: 12rem; font-size: 0.9rem; font-weight: 600; line-height: 1.25; }

.wait { display: block; color: var(--best); font-size: 0.8rem; font-weight: 400; }
.wait.worse { color: var(--nearest); font-weight: 700; }

.disc {
  display: grid;
  flex: none;
  place-items: center;
  width: 2.1rem;
  height: 2.1rem;
  border: 2px solid var(--hatch);
  border-radius: 50%;
  color: var(--muted-foreground);
  transition: all 0.4s;
}

.paired .disc { border-color: var(--best); background: var(--best); color: var(--card); }
.stand-in .disc { border: 2px dashed; background: none; color: var(--muted-foreground); }
.stand-in .caption { color: var(--muted-foreground); font-size: 0.8rem; font-style: italic; font-weight: 400; }

svg { grid-area: 2 / 2 / -1; width: 100%; height: 100%; contain: size; contain-intrinsic-width: 8.75rem; }

path { fill: none; vector-effect: non-scaling-stroke; animation: fade-in 0.6s; }
.zero { stroke: color-mix(in srgb, var(--best) 35%, var(--card)); stroke-width: 1.5; }
.dropped { stroke: var(--nearest); stroke-width: 2; stroke-dasharray: 2 4; }
.pair { stroke: var(--best); stroke-width: 4; transition: d 0.7s ease-in-out; }
.forced { stroke: var(--forced); }
.placeholder { stroke: var(--muted-foreground); stroke-width: 2.5; stroke-dasharray: 7 5; }
