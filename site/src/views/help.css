.fire-notice { margin-top: 1.25rem; border: 2px solid #c0392d; border-radius: 0.5rem; background: #fffcf4; }

.fire-notice h3 {
  margin: 0;
  padding: 0.3rem;
  background: #c0392d;
  color: white;
  font: 700 0.75rem var(--font-sans);
  letter-spacing: 0.14em;
  text-align: center;
  text-transform: uppercase;
}

.fire-notice ol { margin: 0; padding: 0.4rem 0.75rem 0.4rem 1.75rem; font-size: 0.9rem; }

h2 { outline: none; }
li { margin: 0.3rem 0; line-height: 1.35; }
.keys { display: flex; flex-wrap: wrap; gap: 0.25rem 1.5rem; }
