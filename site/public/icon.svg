<svg xmlns="http://www.w3.org/2000/svg" viewBox="0 0 32 32">
  <rect width="32" height="32" rx="7" fill="#14212e"/>
  <path d="M0 8C8 8 5 16 13 16" fill="none" stroke="#ff8a1f" stroke-width="3"/>
  <path d="M32 24C24 24 27 16 19 16" fill="none" stroke="#35d3dc" stroke-width="3"/>
  <rect x="10" y="13" width="12" height="6" rx="3" fill="#fff"/>
</svg>
