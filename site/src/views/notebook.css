.notebook {
  overflow-y: auto;
  padding: 1rem 1.25rem;
  background: var(--paper);
  color: var(--ink);
  border-left: 6px solid var(--facade);
}

h2 { margin: 0; font: 700 1.45rem var(--font-heading); }
.census { margin-top: 0.15rem; color: var(--faded-ink); }
.census strong { color: #a8322a; }
.story { margin: 0.5rem 0 0; font: italic 1.05rem/1.35 var(--font-heading); }

h3 {
  margin: 1rem 0 0.4rem;
  padding-bottom: 0.25rem;
  border-bottom: 1px solid #d9c9a6;
  font: 700 0.72rem var(--font-sans);
  letter-spacing: 0.1em;
  text-transform: uppercase;
  color: var(--faded-ink);
}

.roll { columns: 3; gap: 0.5rem; margin: 0; padding: 0; list-style: decimal inside; }
.roll li { position: relative; margin: 0; font: italic 1.05rem/1.5 var(--font-heading); color: #27348b; white-space: nowrap; }
.roll li::marker { font: 0.8rem var(--font-sans); color: var(--faded-ink); }

.smudge {
  display: inline-block;
  width: 2.8rem;
  height: 0.65rem;
  border-radius: 60% 30% 50% 40%;
  background: linear-gradient(90deg, #27348b, #27348b22);
  filter: blur(1.5px);
  rotate: -4deg;
}

.statements { display: grid; gap: 2px; margin: 0 -0.5rem; padding: 0; }
.statements li { position: relative; display: block; margin: 0; border-radius: 0.5rem; }
.statements label { display: flex; align-items: center; gap: 0.6rem; padding: 0.3rem 0.5rem; font: inherit; }
.statements label:has(:checked) p { color: var(--faded-ink); text-decoration: line-through; }
.statements p { flex: 1; margin: 0; line-height: 1.3; }
.traced { background: #ffcf5c66; }
.hinted { background: #c9f1f5; box-shadow: inset 0 0 0 2px #0fb5d4; }

@media (forced-colors: active) {
  .smudge { background: linear-gradient(90deg, CanvasText, transparent); forced-color-adjust: none; }
  .hinted { outline: 4px solid Highlight; outline-offset: -4px; }
}

.ruling { margin-left: 0.3rem; font: 700 1rem var(--font-sans); color: #17794a; }
.ruling.wrong { color: #c0271c; }
.statements li:has(.wrong) { background: #fbd5cc; }

.stamp {
  width: fit-content;
  margin: 1.5rem auto 0.5rem;
  padding: 0.3rem 0.9rem;
  border: 4px double currentColor;
  border-radius: 0.5rem;
  color: #17794a;
  font: 700 1.05rem var(--font-heading);
  letter-spacing: 0.06em;
  text-transform: uppercase;
  rotate: -5deg;
}

@media (prefers-reduced-motion: no-preference) {
  .stamp { animation: thump 250ms ease-in; }
}

@keyframes thump { from { scale: 1.3; opacity: 0; } }
