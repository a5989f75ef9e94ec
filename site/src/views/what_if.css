.cell button {
  display: grid;
  place-content: center;
  gap: 0;
  width: 100%;
  height: calc(var(--row-height) - 3px);
  border-radius: 0.4rem;
  background: none;
  color: inherit;
  font: inherit;
  line-height: 1.1;
  text-align: center;
  cursor: pointer;
}

.cell button:is(:hover, :focus-visible) { outline: 2px solid var(--forced); outline-offset: -1px; }
small { color: var(--muted-foreground); font-size: 0.7rem; font-weight: 400; white-space: nowrap; }
.picked small { color: inherit; }
