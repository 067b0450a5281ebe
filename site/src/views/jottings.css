/* A press goes through to the spot, except on the count of further notes. */
.jottings {
  --cell: calc(var(--size) * var(--unit));
  position: absolute;
  inset: calc(var(--headroom) * var(--unit)) 0 0;
  display: flex;
  flex-wrap: wrap;
  place-content: start center;
  font: 700 calc(17 * var(--unit)) / 1 var(--font-sans);
  pointer-events: none;
}

.jotting {
  display: grid;
  place-content: center;
  width: calc(var(--cell) - 0.5px);
  height: calc(var(--cell) - 0.5px);
  margin: 0.25px;
}

.maybe { border-radius: 50%; background: var(--paper); color: var(--ink); box-shadow: inset 0 0 0 0.5px var(--ink); }

.denied {
  border-radius: 2px;
  background: var(--ink) linear-gradient(to top left, transparent 44%, #f0584b 46% 54%, transparent 56%);
  color: white;
  box-shadow: inset 0 0 0 0.5px #fffa;
}

.traced { background-color: var(--gold); color: var(--ink); box-shadow: inset 0 0 0 1px var(--ink); }

/* It's taller than it looks, for a finger, but leaves the middle of the spot to be pressed. */
.more {
  position: absolute;
  inset: auto 0 0;
  display: grid;
  place-content: end center;
  width: 100%;
  height: calc(39 * var(--unit));
  min-height: 0;
  padding: 0 0 calc(4 * var(--unit));
  font: inherit;
  cursor: pointer;
  pointer-events: auto;
}

.more:hover { background: none; }
.more span { padding: 0.12em 0.3em; border-radius: 0.3em; background: #1f5fbf; color: white; }
p { color: inherit; }
.kind { text-transform: capitalize; }
