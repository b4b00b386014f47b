<svg xmlns="http://www.w3.org/2000/svg" viewBox="0 0 32 32">
  <path d="M4.5 27.5 8 8l19.5-3.5L24 24z" fill="#e0a526" stroke="#e0a526" stroke-width="4" stroke-linejoin="round"/>
  <circle cx="16" cy="16" r="4.5" fill="#26231f"/>
</svg>
