/* A cue lies over the edge of the stage, and a press goes through it. */
.cue {
  grid-area: stage;
  z-index: 1;
  display: grid;
  place-items: center;
  width: 1.75rem;
  color: var(--gold);
  pointer-events: none;
  forced-color-adjust: none;
}

.left { justify-self: left; background: linear-gradient(to right, #100f2ecc, transparent); }
.right { justify-self: right; background: linear-gradient(to left, #100f2ecc, transparent); }
.cue :global(svg) { width: 1.5rem; height: 1.5rem; border-radius: 50%; background: #100f2ecc; stroke-width: 3; }
