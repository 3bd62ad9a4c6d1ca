<svg xmlns="http://www.w3.org/2000/svg" viewBox="0 0 32 32">
  <rect width="32" height="32" rx="7" fill="#141830"/>
  <path d="M6 6h20c-4 4-4 8-5 11-1 3-9 3-10 0C10 14 10 10 6 6z" fill="#f2bd5b"/>
  <rect x="13.5" y="20" width="5" height="8" rx="2.5" fill="#f6f1e7"/>
</svg>
