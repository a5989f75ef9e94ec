.example { display: grid; padding-block: 0.25rem; text-align: start; }
.foot { margin-top: auto; }

.scores { margin-inline-start: auto; }
#real-summary :global(.mark) { margin-inline: -0.15em 0.25em; vertical-align: -0.15em; }

/* This swatch is the key to the table's filled cells. */
#summary::before {
  content: "";
  display: inline-block;
  width: 0.75em;
  height: 0.75em;
  margin-inline-end: 0.4em;
  border-radius: 3px;
  background: var(--best);
}

/* The toolbar runs above both panels, where a laptop has room for it in one row. */
#toolbar {
  display: grid;
  grid-column: 1 / -1;
  grid-template-columns: auto auto 1fr;
  align-items: center;
  gap: 0.4rem 0.5rem;
  padding: 0.5rem clamp(0.5rem, 2vw, 1.4rem);
  border: 1px solid var(--border);
  border-radius: 1rem;
  background: var(--card);
}

.tools { display: flex; flex-wrap: wrap; align-items: center; }
.transfers { justify-content: end; }

/* A narrower screen gets rows that each fill the width. */
@media (width < 62rem) {
  #toolbar { grid-template-columns: auto auto; justify-content: stretch; }
  .segmented { grid-column: 1 / -1; display: flex; flex-wrap: wrap; width: auto; }
  .segmented button { flex: 1 1 auto; }
}

@media (width < 38rem) {
  #toolbar { grid-template-columns: minmax(0, 1fr); }
  #toolbar button:not(.icon) { padding-inline: 0.4rem; }
  .transfers { justify-content: space-between; }
}

/* Without their icons, the three buttons under the table fit one row of a phone. */
@media (width < 28rem) {
  .foot > button { flex: 1 1 auto; padding-inline: 0.4rem; }
  .foot > button :global(svg) { display: none; }
}
