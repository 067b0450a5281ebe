.stage {
  container-type: size;
  display: grid;
  place-items: end center;
  overflow: clip;
  background: linear-gradient(#100f2e, #2a2562 70%, #463072);
}

/* Forced colors would repaint the words and signs, but not the picture that they're read against. */
.stage { forced-color-adjust: none; }
.stage :global(dialog) { forced-color-adjust: auto; }

/* A unit is one step of the drawing's coordinates, at the largest scale that fits. */
.scene {
  --unit: min(100cqw / var(--across), 100cqh / var(--down), 1.7px);
  position: relative;
  width: calc(var(--across) * var(--unit));
  height: calc(var(--down) * var(--unit));
  user-select: none;
}

.layer { position: absolute; inset: 0; width: 100%; height: 100%; overflow: visible; pointer-events: none; }

/* A wide hotel scrolls sideways, so that its spots stay large enough for a finger. */
@media (max-width: 60rem) {
  .stage { container-type: inline-size; display: block; overflow: auto hidden; }
  .scene { --unit: clamp(0.62px, 100cqw / var(--across), 1.1px); margin-inline: auto; }
}
