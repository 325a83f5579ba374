.view {
  width: 3.3rem;
  min-height: 1.9rem;
  padding: 0;
  border: 1px solid color-mix(in srgb, var(--tone) 35%, transparent);
  border-radius: 6px;
  background: var(--tone-soft);
  box-shadow: none;
  color: var(--tone);
  font-weight: 600;
}

.view:hover { border-color: var(--tone); }
.view.for-neither { border-style: dashed; background: none; }
.view.marked { box-shadow: 0 0 0 2px var(--sheet), 0 0 0 4px var(--gold); }

.view.changed { position: relative; }
.view.changed::after { content: ""; position: absolute; inset: -4px -4px auto auto; width: 11px; height: 11px; border: 2px solid var(--sheet); border-radius: 50%; background: var(--gold); }

@media (prefers-reduced-motion: no-preference) {
  .view.changed { animation: turn-over 0.45s ease-out; }
}

@keyframes turn-over {
  from { transform: rotateX(180deg); }
}

@media (max-width: 40rem), print {
  .view { width: 2.3rem; min-width: 0; font-size: 0.78rem; }
}
