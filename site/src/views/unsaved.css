/* It has a row of its own, and waits at the window's edge if that's scrolled out of sight. */
.unsaved {
  grid-area: unsaved;
  position: sticky;
  inset-block: 0;
  z-index: 2;
  margin: 0;
  padding: 0.2rem 0.5rem;
  border: 1px solid transparent;
  background: #a8322a;
  color: white;
  font-size: 0.8rem;
  line-height: 1.3;
  text-align: center;
}
