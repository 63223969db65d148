<svg xmlns="http://www.w3.org/2000/svg" viewBox="0 0 32 32">
  <rect width="32" height="32" rx="7" fill="#ffe168"/>
  <path d="M5 7c4 24 18 24 22 0" fill="none" stroke="#27508f" stroke-width="3" stroke-linecap="round"/>
  <path d="M15 29 29 14" stroke="#b8322a" stroke-width="2" stroke-linecap="round"/>
</svg>
