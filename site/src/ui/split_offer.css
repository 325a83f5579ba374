.split-offer { display: grid; gap: 0.6rem; align-content: center; padding: 0.8rem 0.9rem; border-radius: 12px; background: var(--gold-soft); }
.split-offer p { margin: 0; font: italic 1rem/1.3 var(--font-heading); }

@media print {
  .split-offer { display: none; }
}
