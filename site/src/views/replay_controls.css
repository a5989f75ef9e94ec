#play { min-width: 6rem; }
.counter { min-width: 7em; text-align: end; font-variant-numeric: tabular-nums; }
input { flex: 1 1 6rem; width: auto; min-width: 0; }
select { width: auto; }

.phases { display: flex; flex-wrap: wrap; gap: 0.4rem 4px; }

.phases button {
  flex: 1 1 auto;
  padding: 0.4rem 0.5rem 0.2rem 0;
  border-top: 4px solid var(--hatch);
  border-radius: 0;
  color: var(--muted-foreground);
  font-size: 0.85rem;
  font-weight: 600;
  text-align: start;
  transition: border-color 0.3s;
}

.phases button[aria-pressed="true"] { border-color: var(--best); background: none; color: var(--best); }
.phases button:disabled { opacity: 0.4; }
