.tally {
  width: auto;
  margin: 0;
  padding: 0;
  --row-background: var(--sheet);
  --lock-width: 1.3rem;
  background: var(--sheet);
  border: 1px solid var(--rule);
  border-radius: 12px;

  /* A view that takes the focus is scrolled clear of the pinned column, at its widest. A browser
     leaves one that's partly in sight, so there's a view's width to spare at each end. */
  scroll-padding-inline: 23rem 3.5rem;

  /* It's also kept clear of the judges' names, on up to three lines, and their locks. */
  scroll-padding-top: 8rem;
}

/* The header is pinned, so there's no need to scroll when its own buttons take the focus. */
.tally:has(th:focus-within) { scroll-padding-top: 0; }

/* A long outline scrolls under the judges' names. */
@media screen {
  .tally { max-height: max(88vh, 36rem); }
  .judge-name { display: block; }
  .tally th.judge { padding-block: 0.45rem 0.1rem; }
  .finding { margin-inline-end: var(--lock-width); }
}

.tally :global(th), .tally :global(td) { height: auto; padding: 0.3rem 0.25rem; border-color: var(--rule); }
.tally :global(th) { padding-block: 0.6rem; background: var(--sheet); text-align: center; white-space: normal; }
.tally :global(th:first-child), .tally :global(td:first-child) { width: 100%; padding-inline: 0.9rem 0.5rem; text-align: start; }
.tally :global(td.judge), .tally :global(td.count) { text-align: center; }
.tally :global(td.judge) { padding-inline: 0.25rem 0; }
.tally :global(th:nth-last-child(2)), .tally :global(td:nth-last-child(2)) { padding-inline-start: 0.6rem; border-inline-start: 1px solid var(--rule); }
.tally :global(th:last-child), .tally :global(td:last-child) { padding-inline-end: 0.6rem; }
.tally :global(tr:has(.heading)) { --row-background: color-mix(in srgb, var(--rule) 28%, var(--sheet)); }
.tally :global(tr:has(.whole) td) { padding-block: 0.6rem; border-top: 3px double var(--muted-foreground); }

.issue { --indent: 18px; display: flex; gap: 0.5rem; align-items: baseline; min-width: 9rem; margin-inline-start: calc(var(--level) * var(--indent)); line-height: 1.3; overflow-wrap: anywhere; }
.issue-number { flex: none; color: var(--muted-foreground); font-size: 0.8rem; }
.issue-title { margin-inline-end: 0.25rem; font: 1rem/1.25 var(--font-heading); }
.heading .issue-title, .whole .issue-title { font-weight: 700; }
.point-lock { align-self: center; margin-inline: auto -0.3rem; }
.needs, .splits { display: inline-block; margin-inline-end: 0.2rem; font-size: 0.75rem; white-space: nowrap; }
.needs { color: var(--muted-foreground); }
.splits { padding: 0 0.45rem; border-radius: 1rem; background: var(--gold-soft); color: var(--gold); font-weight: 600; }

.finding { display: inline-block; color: var(--tone); font: italic 600 1rem/1.9rem var(--font-heading); }

.result { display: inline-block; min-width: 5.6rem; padding: 0.25rem 0.4rem; border-radius: 6px; color: var(--tone); white-space: nowrap; }
.result small { color: inherit; font-variant-numeric: tabular-nums; }
.tally :global(tr:has(.whole)) .result { background: var(--tone); color: var(--sheet); }

.under-table { display: flex; flex-wrap: wrap; gap: 0.3rem 1rem; justify-content: space-between; align-items: start; margin: 0.6rem 0.2rem 0; }
.hint { flex: 1 1 20rem; margin: 0; color: var(--muted-foreground); font-size: 0.8rem; }

@media (max-width: 40rem), print {
  .tally { scroll-padding-inline: 14.5rem 2.5rem; }
  .tally :global(th), .tally :global(td), .tally :global(td.judge) { padding-inline: 0.12rem; }
  .tally :global(th) { font-size: 0.7rem; }
  .tally :global(th:first-child), .tally :global(td:first-child) { padding-inline: 0.5rem 0.3rem; }
  .issue { --indent: 9px; gap: 0.3rem; min-width: 7rem; }
  .issue-title { font-size: 0.88rem; }
  .finding { font-size: 0.85rem; }
  .result { min-width: 0; font-size: 0.8rem; }
}

@media print {
  .tally { overflow: clip; }
  .tally :global(tr) { break-inside: avoid; }

  /* Paper can't scroll, so the columns share its width and whatever is too long for one wraps. */
  .tally :global(table) { width: 100%; table-layout: fixed; }
  .tally :global(th) { overflow-wrap: anywhere; }
  .tally :global(th:first-child) { width: 28%; }
  .tally :global(th:nth-last-child(-n + 2)) { width: 9%; }
  .tally :global(:is(th, td):nth-last-child(2)) { padding-inline-start: 0.3rem; }
  .tally :global(:is(th, td):last-child) { padding-inline-end: 0.3rem; }
  .issue { flex-wrap: wrap; row-gap: 0; min-width: 0; }
  .issue > div { flex: 1 1 6rem; }
  .result { display: block; padding-inline: 0.3rem; white-space: normal; }
  .result b { display: block; }

  /* tally_table.stet says which names are long, and which run sideways. */
  .judge-name.long { display: block; line-height: 1.1; }
  .judge-name.sideways { display: inline-block; writing-mode: sideways-lr; white-space: nowrap; }
  .how-to, .under-table button { display: none; }
}
