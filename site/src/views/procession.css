.waiting { --outline-fill: #ffffff55; color: #6b5d78; opacity: 0.6; }
.trace { opacity: 0.4; }

.name { font-size: 13px; text-anchor: middle; fill: var(--paper); }
.name.right { fill: #8cf0b4; }
.name.wrong { fill: #ff9d94; font-weight: 700; }

@media (prefers-reduced-motion: no-preference) {
  .cheering { animation: hop 280ms ease-out 10 alternate; }
}

@keyframes hop { to { transform: translateY(-12px); } }
