<svg xmlns="http://www.w3.org/2000/svg" viewBox="0 0 130 40" width="130" height="40">
  <path d="M4 32C16 26 30 2 24 4S14 38 22 34s12-20 15-14-2 13 4 10 8-14 11-10-1 11 5 9S74 4 69 6s-5 28 3 24 8-10 12-7 0 7 10 5 20-8 32-9" fill="none" stroke="#23407a" stroke-width="1.4" stroke-linecap="round"/>
</svg>
