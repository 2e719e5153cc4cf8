<svg xmlns="http://www.w3.org/2000/svg" viewBox="0 0 32 32">
  <rect width="32" height="32" rx="7" fill="#141826"/>
  <rect x="6" y="6" width="20" height="21" rx="2" fill="none" stroke="#a9dcf7" stroke-width="2"/>
  <path d="M13 10h6l3 8H10zM15 18h2v4h3v2h-8v-2h3z" fill="#f0ae3c"/>
</svg>
