<svg xmlns="http://www.w3.org/2000/svg" viewBox="-20 -69 42 42" stroke="#241b33" stroke-linecap="round">
  <rect x="-20" y="-69" width="42" height="42" rx="9" fill="#2a2562" stroke="none"/>
  <circle cy="-44" r="12" fill="#f1c19d"/>
  <path d="M-7-44h4M3-44h4M-2-38q2 1 4 0" fill="none" stroke-width="1.6"/>
  <path d="M-11-51q2-15 13-14q11 1 15 15l-6-4v3z" fill="#6fb1f2"/>
  <rect x="-12" y="-54" width="24" height="5" rx="2" fill="#fffaf0"/>
  <circle cx="17" cy="-48" r="3" fill="#fffaf0"/>
</svg>
