/* With the judge's lock, it's no wider than a view with its own. */
.join { min-width: 0; height: 1.5rem; min-height: 0; padding: 0 0.25rem; border-radius: 6px; color: var(--muted-foreground); font-size: 0.75rem; vertical-align: middle; }
.join:hover, .join:focus-visible, .join[aria-expanded="true"] { color: var(--foreground); }
:global(.colleagues) { font-size: var(--font-size); }
.joiner { margin: 0; padding: 0.3rem 0.5rem; color: var(--muted-foreground); font-size: 0.75rem; text-align: start; }

@media print {
  .join, :global(.colleagues) { display: none; }
}
