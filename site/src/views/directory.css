.hotels { display: grid; grid-template-columns: repeat(3, 1fr); gap: 0.6rem; }

.listing {
  position: relative;
  display: grid;
  padding: 0.75rem;
  border-radius: 0.75rem;
  background: linear-gradient(var(--night), #2a2562);
  color: var(--paper);
  text-align: center;
  text-decoration: none;
}

.listing:hover, .listing[aria-current] { box-shadow: 0 0 0 3px var(--neon); }
.listing b { margin-top: 0.5rem; font: italic 700 1.05rem var(--font-heading); text-shadow: 0 0 10px var(--neon); }
.listing small { color: #c5c0e8; }
.night { margin-top: 0.2rem; font-size: 0.85rem; }
.night.begun { color: var(--gold); font-weight: 700; }

.walls, .lights { stroke: var(--facade); stroke-width: 30; }
.walls { fill: var(--facade); }
.lights { fill: var(--gold); }

.tally {
  position: absolute;
  top: 0.5rem;
  left: 0.5rem;
  padding: 0 0.45rem;
  border-radius: 1rem;
  background: #8cf0b4;
  color: var(--ink);
  font-size: 0.75rem;
  font-weight: 700;
}

@media (max-width: 36rem) {
  .hotels { grid-template-columns: repeat(2, 1fr); }
}
