@import "stet/look";

@palette { color: #33415c; gray: warm; buttons: ink }

:root {
  --font-heading: "Iowan Old Style", "Palatino Linotype", Palatino, Georgia, "Liberation Serif", serif;
  --radius: 8px;
  --paper: #f8f5ee;
  --sheet: #fffefb;
  --rule: #e3ddcf;
  --gold: #8a5d00;
  --gold-soft: #fbefcb;
  --wood: #4a3a2c;
}

/* Whatever stands for a side takes one of these classes, and is drawn in --tone. */
.for-yes { --tone: #12666b; --tone-soft: #dcefed; }
.for-no { --tone: #9c3324; --tone-soft: #f8e3dc; }
.for-neither { --tone: #6f6a5f; --tone-soft: #eeeae0; }

@media screen and (prefers-color-scheme: dark) {
  :root {
    --paper: #171614;
    --sheet: #201f1c;
    --rule: #38352f;
    --gold: #ecc160;
    --gold-soft: #3b3016;
    --wood: #85705a;
  }

  .for-yes { --tone: #6cc9cc; --tone-soft: #173637; }
  .for-no { --tone: #f2a08f; --tone-soft: #43231d; }
  .for-neither { --tone: #a6a195; --tone-soft: #2d2b27; }
}

@media print {
  :root { --paper: white; print-color-adjust: exact; }
}

html, body { background: var(--paper); }

@media screen {
  body { min-height: 100dvh; }
}

h2 { font-family: var(--font-heading); }
.toned { color: var(--tone); }

.sheet {
  background: var(--sheet);
  border: 1px solid var(--rule);
  border-radius: 12px;
}

.eyebrow {
  margin: 0;
  color: var(--muted-foreground);
  font: 600 0.72rem/1.4 var(--font-sans);
  letter-spacing: 0.08em;
  text-transform: uppercase;
}

/* An editing tab has a wide sheet and a narrow one. */
.editor { display: grid; grid-template-columns: minmax(0, 1fr) 26rem; gap: 1.5rem; align-items: start; }

@media (max-width: 54rem) {
  .editor { grid-template-columns: minmax(0, 1fr); gap: 1rem; }
}
