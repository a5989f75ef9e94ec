.reply { display: flex; flex: 1; flex-direction: column; gap: 0.7rem; margin: 0; padding: 0; }
.foot { margin-top: auto; }

ul { margin: 0; padding: 0; }

li {
  display: flex;
  align-items: center;
  justify-content: space-between;
  gap: 1rem;
  margin: 0;
  padding-block: 0.4rem;
  border-top: 1px solid var(--border);
}

.verdict { padding: 0.65rem 0.85rem; border-radius: var(--radius); background: var(--cell); font-weight: 600; }
