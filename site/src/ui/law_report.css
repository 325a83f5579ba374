.report { display: grid; gap: 0.9rem; overflow-wrap: anywhere; }
h2 { margin: 0; font-size: 1.4rem; }
.report > header p, .silent { margin: 0.2rem 0 0; color: var(--muted-foreground); }

.opinions { display: grid; grid-template-columns: repeat(auto-fill, minmax(min(19rem, 100%), 1fr)); gap: 0.8rem; }
.opinions:empty { display: none; }

.opinion { padding: 0.9rem 1rem 1rem; break-inside: avoid; }
.opinion-majority { border-color: var(--tone); background: var(--tone-soft); }
.patchwork { grid-column: 1 / -1; border: 1px dashed var(--tone); background: none; }
.patchwork ul { display: flex; flex-wrap: wrap; gap: 0.2rem 1.75rem; }
.opinion header { display: flex; gap: 0.5rem; justify-content: space-between; align-items: center; }
.opinion h3 { color: var(--tone); }
.opinion p { margin: 0.4rem 0 0.6rem; font: 1.05rem/1.3 var(--font-heading); }

.seats { display: flex; gap: 3px; }
.seats span { width: 10px; height: 10px; border: 1px solid color-mix(in srgb, var(--tone) 55%, transparent); border-radius: 50%; }
.seats .joins { background: var(--tone); }

@media (forced-colors: active) {
  .seats .joins { background: CanvasText; }
}

ul { display: grid; gap: 0.2rem; margin: 0; padding: 0; font-size: 0.85rem; line-height: 1.35; list-style: none; }
li { display: flex; gap: 0.5rem; margin: 0; }
li b { flex: none; }

/* A grid misplaces the card after one that's longer than a sheet, so long ones are stacked. */
@media print {
  .report, .opinions:has(li:nth-child(9)), .opinion:not(.patchwork) ul { display: block; }
  .report > header { break-inside: avoid; }
  .report > .opinions, .report > .silent { margin-top: 0.9rem; }
  .opinions:has(li:nth-child(9)) .opinion + .opinion { margin-top: 0.8rem; }
  .opinion:not(.patchwork) li + li { margin-top: 0.2rem; }
  li { break-inside: avoid; }
}
