@import "stet/look";

@palette { color: #33415c; gray: warm; buttons: ink }

:root {
  --font-heading: "Iowan Old Style", "Palatino Linotype", Palatino, Georgia, "Liberation Serif", serif;
  --radius: 8px;
  --background: light-dark(#f8f5ee, #171614);
  --sheet: light-dark(#fffefb, #201f1c);
  --rule: light-dark(#e3ddcf, #38352f);
  --gold: light-dark(#8a5d00, #ecc160);
  --gold-soft: light-dark(#fbefcb, #3b3016);
}

/* Whatever stands for a side takes one of these classes, and is drawn in --tone. */
.for-yes { --tone: light-dark(#12666b, #6cc9cc); --tone-soft: light-dark(#dcefed, #173637); }
.for-no { --tone: light-dark(#9c3324, #f2a08f); --tone-soft: light-dark(#f8e3dc, #43231d); }
.for-neither { --tone: light-dark(#6f6a5f, #a6a195); --tone-soft: light-dark(#eeeae0, #2d2b27); }

.toned { color: var(--tone); }

.sheet {
  background: var(--sheet);
  border: 1px solid var(--rule);
  border-radius: 12px;
}

.eyebrow {
  margin: 0;
  color: var(--muted-foreground);
  font: 600 0.72rem/1.4 var(--font-sans);
  letter-spacing: 0.08em;
  text-transform: uppercase;
}

/* An editing tab has a wide sheet and a narrow one. */
.editor { display: grid; grid-template-columns: minmax(0, 1fr) 26rem; gap: 1.5rem; align-items: start; }

@media (max-width: 54rem) {
  .editor { grid-template-columns: minmax(0, 1fr); gap: 1rem; }
}
