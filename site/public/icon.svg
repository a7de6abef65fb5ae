<svg xmlns="http://www.w3.org/2000/svg" viewBox="0 0 32 32">
  <rect width="32" height="32" rx="7" fill="#0c2229"/>
  <path d="M7 24 14 18 18 12 25 8" fill="none" stroke="#d8f34b" stroke-width="3.5" stroke-linecap="round" stroke-linejoin="round"/>
</svg>
