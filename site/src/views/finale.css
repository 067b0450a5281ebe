.burst { stroke-width: 3; stroke-linecap: round; }

/* This lies over the road, which is empty during a replay. */
.onward {
  grid-area: stage;
  place-self: end center;
  z-index: 1;
  justify-content: center;
  padding-bottom: min(1.25rem, 2vh);
}

/* On a narrow screen the links may wrap, and the road isn't deep enough for that. */
@media (max-width: 60rem) {
  .onward { grid-area: onward; }
}

@media (prefers-reduced-motion: no-preference) {
  .burst { opacity: 0; animation: burst 1600ms ease-out 4; }
}

@keyframes burst {
  from { opacity: 1; transform: scale(0.05); }
  60% { opacity: 1; }
  to { opacity: 0; transform: translateY(8px) scale(1.15); }
}
