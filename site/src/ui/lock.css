.lock { display: inline-grid; flex: none; place-items: center; width: var(--lock-width); min-width: 0; height: 1.5rem; min-height: 0; padding: 0; border-radius: 6px; color: color-mix(in srgb, var(--muted-foreground) 65%, transparent); vertical-align: middle; }
.lock :global(svg) { width: 0.8rem; height: 0.8rem; }
.lock:hover, .lock:focus-visible, .lock[aria-pressed="true"] { color: var(--foreground); }
.lock[aria-pressed="true"] :global(svg) { stroke-width: 2.5; }

@media print {
  .lock { display: none; }
}

@media (forced-colors: active) {
  .lock[aria-pressed="true"] { color: HighlightText; }
}
