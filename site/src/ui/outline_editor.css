.issues { display: grid; grid-template-columns: minmax(0, 1fr); gap: 0.4rem; padding: 0.8rem; }
.issues p { margin: 0.4rem 0.5rem 0; font-size: 0.8rem; }

.whole { display: block; padding: 0.5rem 0.7rem; border-radius: 6px; font: 1.1rem/1.3 var(--font-heading); text-align: start; overflow-wrap: anywhere; }
.whole[aria-pressed="true"] { background: var(--selected); }
.whole small, .needs { margin-inline-start: 0.3rem; white-space: nowrap; color: var(--muted-foreground); font: 0.8rem var(--font-sans); }

.tree { max-height: 65vh; font: 1rem var(--font-heading); }
.tree-text { overflow: hidden; text-overflow: ellipsis; white-space: nowrap; }
.tree-text.heading { font-weight: 700; }

form { padding: 1.1rem; }
.arranging { --gap: 0.2rem; padding-top: 0.8rem; border-top: 1px solid var(--rule); }

@media (forced-colors: active) {
  .whole[aria-pressed="true"] { background: Highlight; }
  .whole small { color: inherit; }
}
