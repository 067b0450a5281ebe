div {
  position: absolute;
  left: calc(var(--left) * var(--unit));
  top: calc(var(--top) * var(--unit));
  width: calc(var(--width) * var(--unit));
  height: calc(var(--height) * var(--unit));
}
