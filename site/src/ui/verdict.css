.verdict {
  display: grid;
  grid-template-columns: minmax(0, 1fr) auto minmax(0, 1fr);
  gap: 1rem 1.75rem;
  align-items: center;
  padding: 1rem 1.5rem;
  break-inside: avoid;
}

.result { display: flex; gap: 1.25rem; align-items: center; }
.words { flex: 1; min-width: 0; overflow-wrap: anywhere; }
.winner { margin: 0.1rem 0 0.2rem; color: var(--tone); font: 700 1.5rem/1.15 var(--font-heading); }
.detail, .explanation { margin: 0; font-size: 0.83rem; line-height: 1.4; }
.explanation { color: var(--muted-foreground); }

.accord { display: grid; gap: 0.3rem; justify-items: center; width: 8.5rem; color: var(--muted-foreground); }
.accord h2 { margin: 0; color: inherit; font: italic 700 1rem/1.2 var(--font-heading); text-align: center; }
.sign { display: grid; place-items: center; width: 3rem; height: 3rem; border: 2px solid; border-radius: 50%; font-size: 1.8rem; line-height: 1; }
.accord-split { color: var(--gold); }
.accord-split .sign { background: var(--gold-soft); }

/* A contrast theme would take away the fills that the pictures are made of. */
.picture { forced-color-adjust: none; display: grid; grid-template-columns: minmax(0, 1fr); flex: none; align-content: end; width: 10.5rem; height: 5rem; }

.bench { display: flex; flex-flow: row wrap; gap: 0 2px; justify-content: center; align-items: end; }
.bench::after {
  content: "";
  width: 100%;
  height: 1.8rem;
  border-top: 5px solid var(--wood);
  border-radius: 2px;
  background: color-mix(in srgb, var(--wood) 78%, var(--sheet));
  outline: 1px solid color-mix(in srgb, var(--sheet) 35%, transparent);
  outline-offset: -9px;
}

.judge { flex: 1 1 0; min-width: 0; max-width: 2.3rem; fill: var(--tone); transition: fill 0.25s; }
.bands { fill: var(--sheet); }
.judge.for-neither { fill: none; stroke: var(--tone); stroke-dasharray: 2.5 2; }
.judge.for-neither .bands { display: none; }

.pediment { height: 1.7rem; background: var(--tone); clip-path: polygon(50% 0, 100% 80%, 100% 100%, 0 100%, 0 80%); transition: background 0.25s; }

/* However many pillars there are, the gaps leave them most of the width. */
.pillars { display: flex; gap: min(1%, 25% / var(--count)); justify-content: space-around; height: 3.3rem; padding: 2px 4%; border-bottom: 5px solid var(--wood); }

.pillar {
  display: grid;
  flex: 0 1 1.6rem;
  place-items: center;
  min-width: 0;
  overflow: hidden;
  border-block: 4px solid var(--tone);
  background: linear-gradient(90deg, transparent 12%, var(--tone) 12% 88%, transparent 88%);
  color: var(--sheet);
  font: 700 0.8rem var(--font-heading);
}

/* An outline takes no room, where a border would make each pillar at least 2px wide. */
.pillar.for-neither { border: 0; outline: 1px dashed var(--tone); outline-offset: -1px; background: none; color: var(--tone); }

@media (max-width: 70rem) {
  .result { flex-direction: column; gap: 0.7rem; align-self: start; text-align: center; }
}

@media (max-width: 40rem) {
  .verdict { grid-template-columns: repeat(2, minmax(0, 1fr)); gap: 0.75rem; padding: 0.9rem 0.75rem; }
  .accord { display: flex; grid-column: 1 / -1; order: -1; gap: 0.5rem; justify-content: center; align-items: center; width: auto; }
  .sign { width: 1.8rem; height: 1.8rem; font-size: 1.1rem; }
  .picture { width: 8.5rem; }
  .winner { font-size: 1.15rem; }
  .detail, .explanation { font-size: 0.75rem; }
}
