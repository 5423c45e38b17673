<svg xmlns="http://www.w3.org/2000/svg" viewBox="0 0 32 32">
  <rect width="32" height="32" rx="7" fill="#0f6466"/>
  <path d="M8 10h16M8 16h11M8 22h6" stroke="#fff" stroke-width="3.5" stroke-linecap="round"/>
</svg>
