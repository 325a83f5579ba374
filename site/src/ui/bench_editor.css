section { display: grid; grid-template-columns: minmax(0, 1fr); gap: 1rem; padding: 1.1rem; }
.parties { display: grid; grid-template-columns: repeat(auto-fit, minmax(12rem, 1fr)); gap: 1rem; }
textarea { min-height: 7rem; }

.judge { display: flex; flex: 1; gap: 0.3rem; align-items: center; min-width: 0; }
.judge input { flex: 1; min-width: 0; }
.seats-note { margin: 0; color: var(--muted-foreground); font-size: 0.85rem; }

.judges :global(li) { padding: 0; border: 0; background: none; box-shadow: none; }
