.diagram { --outline-fill: #fff8; margin: 1rem 0; padding: 0.75rem; border-radius: 0.75rem; background: #f1e3c2; }
.diagram p { margin: 0.5rem 0; font: italic 1rem var(--font-heading); text-align: center; }

.upstairs { display: flex; align-items: center; gap: 0.5rem; }

ol { display: flex; flex-basis: 0; gap: 2px; min-width: 0; margin: 0; padding: 0; list-style: none; }
.left-queue { flex-direction: row-reverse; }
.merged-queue { justify-content: center; }

li { position: relative; flex: 0 1 2.9rem; min-width: 0; margin: 0; }
li :global(svg) { display: block; width: 100%; }
li b { display: block; border-radius: 4px; font-size: 0.8rem; text-align: center; color: white; }
.from-left b { background: #b4501e; }
.from-right b { background: #2b62ad; }

.signpost {
  padding: 0.25rem 0.4rem;
  border-radius: 4px;
  background: #17794a;
  color: white;
  font-size: 0.75rem;
  font-weight: 800;
  white-space: nowrap;
}
