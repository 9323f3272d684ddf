<svg xmlns="http://www.w3.org/2000/svg" viewBox="0 0 32 32">
  <rect width="32" height="32" rx="7" fill="#f6efe2"/>
  <path d="M16 0v9M8 7l16 4M8 7v8M24 11v9" fill="none" stroke="#23201d" stroke-width="2" stroke-linecap="round"/>
  <path d="M2 15a6 6 0 0 0 12 0z" fill="#d63a26"/>
  <path d="M18 20a6 6 0 0 0 12 0z" fill="#1f55b5"/>
</svg>
