<svg xmlns="http://www.w3.org/2000/svg" viewBox="0 0 32 32">
  <rect width="32" height="32" rx="6" fill="#1f6650"/>
  <rect x="7" y="4" width="18" height="24" rx="1" fill="#fbf6e9"/>
  <path d="M10 10h12M12 14h8" stroke="#2a241b" stroke-width="2"/>
  <path d="m16 18 3.5 3.5L16 25l-3.5-3.5z" fill="#9c2f1d"/>
</svg>
