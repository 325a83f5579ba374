span { margin-inline-end: 0.15em; color: var(--muted-foreground); font: 0.8rem var(--font-sans); }
