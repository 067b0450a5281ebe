.stairs {
  position: absolute;
  inset: 0;
  display: grid;
  place-content: end center;
  width: 100%;
  height: 100%;
  padding: 0 0 calc(10 * var(--unit));
  border-radius: 0;
  color: #b9aedb;
  cursor: pointer;
}

.stairs:hover, .stairs:focus-visible { background: #ffffff14; color: var(--gold); }
.stairs :global(svg) { width: calc(24 * var(--unit)); height: calc(24 * var(--unit)); }

.splits { display: flex; flex-wrap: wrap; justify-content: center; gap: 0.4rem; }
