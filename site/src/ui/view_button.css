.view-and-lock { display: inline-flex; align-items: center; vertical-align: middle; }

.view {
  width: 2.55rem;
  min-width: 0;
  min-height: 1.9rem;
  padding: 0;
  border: 1px solid color-mix(in srgb, var(--tone) 35%, transparent);
  border-radius: 6px;
  background: var(--tone-soft);
  box-shadow: none;
  color: var(--tone);
  font-weight: 600;
}

.view:hover { border-color: var(--tone); }
.view.for-neither { border-style: dashed; background: none; }
.view.settled { border: 3px double var(--tone); cursor: default; }
.view.pointed-at { box-shadow: 0 0 0 2px var(--sheet), 0 0 0 4px var(--gold); }

.view.changed { position: relative; }
.view.changed::after { content: ""; position: absolute; inset: -4px -4px auto auto; width: 11px; height: 11px; border: 2px solid var(--sheet); border-radius: 50%; background: var(--gold); }

@media (prefers-reduced-motion: no-preference) {
  .view.changed { animation: turn-over 0.45s ease-out; }
}

@keyframes turn-over {
  from { transform: rotateX(180deg); }
}

@media (max-width: 40rem), print {
  .view { width: 2.3rem; font-size: 0.78rem; }
}

/* Paper has no room for a lock beside each view, so a settled one wears it on its corner. */
@media print {
  .view-and-lock { position: relative; }
  .view.settled + .view-lock { position: absolute; inset: -6px -1px auto auto; display: grid; width: 0.85rem; height: 0.85rem; background: var(--sheet); }
}

/* A contrast theme takes away shadows and fills, so a pointed-at view is drawn in reverse. */
@media (forced-colors: active) {
  .view.pointed-at { forced-color-adjust: none; border-color: ButtonText; outline-color: Highlight; background: ButtonText; box-shadow: none; color: ButtonFace; }
  .view.changed::after { inset: -5px -5px auto auto; width: 13px; height: 13px; border-color: Canvas; background: CanvasText; }
}
