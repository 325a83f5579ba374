.top-bar {
  display: flex;
  gap: 0.2rem;
  align-items: center;
  padding: 0.45rem max(clamp(0.75rem, 2.5vw, 2rem), 50% - 40rem);
  border-bottom: 1px solid var(--rule);
  background: var(--sheet);
}

.name { display: flex; gap: 0.5rem; align-items: center; margin-inline-end: auto; font: 700 1.1rem/1.1 var(--font-heading); }
.name small { margin-inline-start: 0.4rem; color: var(--muted-foreground); font: 0.82rem var(--font-sans); }
.name :global(svg) { flex: none; color: var(--gold); }

@media print {
  .top-bar { display: none; }
}
