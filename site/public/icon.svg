<svg xmlns="http://www.w3.org/2000/svg" viewBox="0 0 32 32">
  <rect width="32" height="32" rx="5" fill="#a6372f"/>
  <path d="M8 9L6 24M6 10C17 5 18 18 7 17M27 10C23 6 17 10 20 14S28 22 22 24Q18 25 17 22" fill="none" stroke="#fbf6e9" stroke-width="2.4" stroke-linecap="round"/>
</svg>
