.counter { min-width: 7em; text-align: end; font-variant-numeric: tabular-nums; }

/* There's room for the longer captions, so that the table stays still from step to step. */
.narration { min-height: 5.25rem; }
.narration p { margin-top: 0.25rem; color: var(--muted-foreground); }

.stage {
  display: grid;
  grid-template-columns: minmax(0, 1fr) minmax(0, 21rem);
  gap: 0 1rem;
  align-items: start;
}

@media (width < 56rem) {
  .stage { grid-template-columns: minmax(0, 1fr); }
  .narration { min-height: 8.5rem; }
}
