<svg xmlns="http://www.w3.org/2000/svg" viewBox="0 0 32 32" fill="none" stroke-width="4" stroke-linecap="round">
  <circle cx="16" cy="16" r="11" fill="#ffd966"/>
  <path d="M3 16h26" stroke="#d1431f"/>
  <path d="M16 3v26" stroke="#0a8578"/>
</svg>
