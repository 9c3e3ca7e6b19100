<svg xmlns="http://www.w3.org/2000/svg" viewBox="0 0 32 32">
  <rect width="32" height="32" rx="7" fill="#091a30"/>
  <circle cx="16" cy="16" r="11" fill="#f6efd9"/>
  <path d="M2 17q7-4 14 0t14 0M2 23q7-4 14 0t14 0" fill="none" stroke="#091a30" stroke-width="2"/>
</svg>
