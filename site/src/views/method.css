.notice {
  display: grid;
  grid-template-columns: auto 1fr auto;
  align-items: center;
  gap: 0.6rem;
  padding: 0.5rem 0.75rem;
  border-radius: var(--radius);
  background: color-mix(in srgb, var(--forced) 12%, var(--card));
}

.notice b, .notice :global(svg) { color: var(--forced); }
.notice button { background: var(--card); }

/* There's room for the longer captions, so that the table stays still from step to step. */
.narration { min-height: 4.9rem; }
.narration p { margin-top: 0.25rem; color: var(--muted-foreground); }

.stage {
  display: grid;
  grid-template-columns: minmax(0, 1fr) fit-content(50%);
  gap: 0 1rem;
  align-items: start;
}

.legend {
  display: flex;
  flex-wrap: wrap;
  gap: 0.3rem 1.4rem;
  margin: 0;
  padding: 0;
  color: var(--muted-foreground);
  font-size: 0.8rem;
}

.legend li { display: flex; align-items: center; gap: 0.45rem; margin: 0; }
.legend i { width: 1.4rem; }
.key-pair { border-top: 4px solid var(--best); }
.key-zero { border-top: 2px solid color-mix(in srgb, var(--best) 35%, var(--card)); }
.key-dropped { border-top: 2px dotted var(--nearest); }
.key-placeholder { border-top: 2px dashed; }
.key-line { border-top: 10px solid color-mix(in srgb, var(--line) 38%, transparent); }

@media (width < 56rem) {
  .stage { grid-template-columns: minmax(0, 1fr); }
  .narration { min-height: 8.5rem; }
}
