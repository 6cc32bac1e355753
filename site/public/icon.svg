<svg xmlns="http://www.w3.org/2000/svg" viewBox="0 0 32 32">
  <rect width="32" height="32" rx="7" fill="#1f4d35"/>
  <path d="M14.5 5h3v23h-3z" fill="#fdfaf0"/>
  <path d="M6 8h17l5 5-5 5H6z" fill="#ffdb4d"/>
</svg>
