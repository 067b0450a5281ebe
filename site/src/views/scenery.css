@media (prefers-reduced-motion: no-preference) {
  .flashing { animation: flash 450ms ease-in-out infinite alternate; }
}

@keyframes flash { to { opacity: 0.8; } }
