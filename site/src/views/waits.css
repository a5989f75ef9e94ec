.best { --plan: var(--best); }
.rival { --plan: var(--rival); }

dl { display: grid; grid-template-columns: 1fr 1fr; gap: 1rem; margin: 0; }
dl > div { display: block; padding-inline-start: 0.65rem; border-inline-start: 4px solid var(--plan); }
dt { color: var(--plan); font-weight: 700; }
dd { margin: 0; }

.waits {
  --row-background: var(--card);
  --name-width: 27cqi;

  container-type: inline-size;
  overflow-wrap: normal;
}

.waits :global(:is(th, td)) { padding: 0.35rem 0.4rem; min-width: 0; }
.waits :global(th) { white-space: normal; }

.delivery {
  display: flex;
  flex-wrap: wrap;
  align-items: center;
  gap: 0 0.4rem;
  font-size: 0.8rem;
  line-height: 1.35;
  overflow-wrap: anywhere;
}

.bar {
  flex: none;
  width: calc(var(--percent) / 100 * max(2.25rem, 75cqi - 16rem) + 2px);
  height: 0.6rem;
  border-radius: 0 3px 3px 0;
  background: var(--plan);
  transition: width 0.4s;
}
