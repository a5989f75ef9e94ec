/* The disc sets the star off from a filled cell too. */
.mark {
  display: inline-grid;
  place-items: center;
  width: 1.05rem;
  height: 1.05rem;
  border-radius: 50%;
  background: var(--card);
  color: var(--real);
  pointer-events: none;
}

.mark :global(svg) { width: 0.85rem; height: 0.85rem; fill: currentColor; }
:global(.cell) > .mark { position: absolute; inset: 0 0 auto auto; box-shadow: 0 0 0 1.5px var(--real); }
