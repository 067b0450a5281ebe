.spot {
  --outline-fill: #ffffff55;
  position: absolute;
  inset: 0;
  width: 100%;
  height: 100%;
  min-height: 0;
  padding: 0;
  border-radius: calc(6 * var(--unit));
  color: #6b5d78;
  cursor: pointer;
  outline-offset: -2px;
}

.spot svg { display: block; width: 100%; height: 100%; overflow: visible; pointer-events: none; }
.spot:hover { background: #ffffff30; }
.spot:focus-visible { outline: 3px solid #2f8cff; }
.spot.traced { background: #ffcf5c66; }
.spot.hinted { background: #2fd4ee44; box-shadow: inset 0 0 0 2px #0fb5d4, 0 0 12px #2fd4ee; }
.spot[aria-pressed="true"] { box-shadow: 0 0 0 3px var(--gold), 0 0 16px var(--gold); z-index: 1; }

.outside { --outline-fill: #1a1740dd; color: var(--paper); }
.penciled .caption { font-style: italic; color: var(--gold); }
.accounted { opacity: 0.35; }

.caption, .key-tag, .road-note { position: absolute; font-size: calc(13 * var(--unit)); line-height: 1.5; }
.caption { top: 100%; left: 50%; translate: -50% 0; white-space: nowrap; }
.caption b { color: var(--gold); }

.key-tag {
  right: 0;
  bottom: 6%;
  padding: 0 0.3em;
  border-radius: 0.7em 0.2em 0.2em 0.7em;
  background: var(--gold);
  color: var(--ink);
  font-size: calc(10 * var(--unit));
  font-weight: 700;
  rotate: 12deg;
}

.road-note {
  right: 105%;
  bottom: 20%;
  width: 6em;
  margin: 0;
  font-family: var(--font-heading);
  font-style: italic;
  line-height: 1.2;
  text-align: right;
  color: #c5c0e8;
}

/* The frame has two colors, so that one of them shows against any wall. */
@media (forced-colors: active) {
  .spot.hinted { box-shadow: inset 0 0 0 2px Canvas, inset 0 0 0 6px Highlight, inset 0 0 0 8px Canvas; }
}

@media (prefers-reduced-motion: no-preference) {
  .occupant { animation: arrive 180ms ease-out; }
}

@keyframes arrive { from { transform: translateY(-7px); opacity: 0.4; } }
