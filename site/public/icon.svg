<svg xmlns="http://www.w3.org/2000/svg" viewBox="0 0 32 32" fill="none" stroke-linecap="round">
  <rect width="32" height="32" rx="7" fill="#2a663b"/>
  <path d="M23 6C23 17 9 15 9 26" stroke="#ffa3d0" stroke-width="4"/>
  <path d="M9 6C9 17 23 15 23 26" stroke="#2a663b" stroke-width="9"/>
  <path d="M9 6C9 17 23 15 23 26" stroke="#ffd12e" stroke-width="4"/>
</svg>
