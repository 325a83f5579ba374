.view {
  width: 3.3rem;
  min-height: 1.9rem;
  padding: 0;
  border: 1px solid color-mix(in srgb, var(--tone) 35%, transparent);
  border-radius: 6px;
  background: var(--tone-soft);
  box-shadow: none;
  color: var(--tone);
  font-weight: 600;
}

.view:hover { border-color: var(--tone); }
.view.for-neither { border-style: dashed; background: none; }
