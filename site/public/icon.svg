<svg xmlns="http://www.w3.org/2000/svg" viewBox="0 0 32 32">
  <rect width="32" height="32" rx="7" fill="#f7bf9c"/>
  <path d="M2 27 13 6l6 11 3-4 8 14z" fill="#2f3560"/>
  <path d="M3 25c8-5 16 5 26 0" fill="none" stroke="#fff" stroke-width="5" stroke-linecap="round"/>
</svg>
