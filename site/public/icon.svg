<svg xmlns="http://www.w3.org/2000/svg" viewBox="0 0 32 32">
  <rect width="32" height="32" rx="6" fill="#2b3940"/>
  <path d="M6 8h0M26 8h0M6 16h0M26 16h0M6 24h0M26 24h0" stroke="#dcb988" stroke-width="3" stroke-linecap="round"/>
  <path d="M13 7a3 3 0 0 1 6 0v11.5a5.5 5.5 0 0 1 -1 9.5v-5h-4v5a5.5 5.5 0 0 1 -1 -9.5z" fill="#f78c4d"/>
</svg>
