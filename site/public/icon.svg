<svg xmlns="http://www.w3.org/2000/svg" viewBox="0 0 32 32">
  <rect x="2" y="4" width="28" height="20" rx="4" fill="#0f8578"/>
  <path d="M6 4h15L11 24H6a4 4 0 0 1-4-4V8a4 4 0 0 1 4-4z" fill="#dd4b1a"/>
  <rect x="9" y="26" width="14" height="3" rx="1.5" fill="#7c7f93"/>
</svg>
