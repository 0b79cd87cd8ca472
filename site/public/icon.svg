<svg xmlns="http://www.w3.org/2000/svg" viewBox="0 0 32 32">
  <rect width="32" height="32" rx="7" fill="#1e2457"/>
  <path d="M7 14h18v7a5 5 0 0 1-5 5h-8a5 5 0 0 1-5-5z" fill="#f08a3c"/>
  <path d="M4 14h24M12 6v4M16 5v5M20 6v4" stroke="#fff" stroke-width="2" stroke-linecap="round"/>
</svg>
