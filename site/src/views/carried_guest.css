.carried {
  position: fixed;
  z-index: 10;
  width: 3.2rem;
  translate: -50% -55%;
  rotate: 6deg;
  filter: drop-shadow(0 6px 5px #0008);
  pointer-events: none;
}
