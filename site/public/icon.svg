<svg xmlns="http://www.w3.org/2000/svg" viewBox="0 0 32 32">
  <rect width="32" height="32" rx="6" fill="#2f5d3a"/>
  <path d="M12 29C8 20 7 6 17 6a7 7 0 0 1 1 14 4 4 0 0 1-1-8" fill="none" stroke="#f7f1df" stroke-width="3" stroke-linecap="round"/>
</svg>
