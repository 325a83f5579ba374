.reversals { display: flex; flex-wrap: wrap; gap: 0.6rem; }
.reversals > h2 { width: 100%; }
.reversals > :global(article) { flex: 1 1 17rem; min-width: 0; }

.suggestion { display: flex; flex-direction: column; gap: 0.5rem; padding: 0.8rem 0.9rem; overflow-wrap: anywhere; transition: border-color 0.15s; }
.suggestion:hover, .suggestion:focus-within { border-color: var(--gold); }
h3 { margin: 0; font: 1.08rem/1.25 var(--font-heading); letter-spacing: 0; text-wrap: wrap; }
ul { display: grid; gap: 0.25rem; margin: 0; padding: 0 0 0 0.65rem; border-inline-start: 2px solid var(--tone); font-size: 0.85rem; line-height: 1.35; list-style: none; }
li { margin: 0; }
footer { display: flex; gap: 0.5rem; justify-content: space-between; align-items: center; margin-top: auto; }
.ways { display: flex; gap: 0.5rem; justify-content: space-between; align-items: center; margin-block: -0.25rem; color: var(--muted-foreground); font-size: 0.8rem; font-variant-numeric: tabular-nums; }
footer button { flex: none; }
small { color: var(--muted-foreground); }

@media print {
  button { display: none; }
  .reversals, .suggestion { break-inside: avoid; }
}
