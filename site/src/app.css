main {
  display: grid;
  grid-template-columns: minmax(0, 1fr);
  gap: 1.1rem;
  max-width: 84rem;
  margin: 0 auto;
  padding: 1.1rem clamp(0.75rem, 2.5vw, 2rem) 3rem;
}

h1 { margin: 0; font-size: clamp(1.6rem, 3vw, 2.1rem); font-style: italic; font-weight: 600; overflow-wrap: anywhere; }
hgroup p { margin: 0.2rem 0 0; color: var(--muted-foreground); white-space: pre-line; overflow-wrap: anywhere; }

.counting { display: grid; grid-template-columns: minmax(0, 1fr); gap: 1.5rem; align-items: start; }

/* The suggestions go beside the table where that leaves room for every judge. */
@media (min-width: 70rem) {
  .counting:not(.large-bench) { grid-template: auto 1fr / minmax(0, 1fr) 19.5rem; }
  .counting:not(.large-bench) .beside { grid-area: 1 / 2 / span 2; }
}

.stages { margin: -0.3rem 0 0; }
.stage { display: grid; grid-template-columns: minmax(0, 1fr); gap: 1rem; margin: 0; padding: 0; }

@media print {
  .stages, .alert { display: none; }

  /* A grid places its rows before a table's head is repeated on the next sheet, so the table then
     runs over what follows. Blocks make room. */
  main, .stage, .counting { display: block; }
  hgroup { margin-block: 0 1.1rem; }
  .stage { margin-top: 1.1rem; }
  .beside { margin-block: 1.5rem; }
}
