<svg xmlns="http://www.w3.org/2000/svg" viewBox="0 0 32 32">
  <circle cx="16" cy="16" r="16" fill="#ffc53d"/>
  <path d="M18 6.7 30.8 22A16 16 0 0 1 22 30.8L6.7 18z" fill="#1b1650"/>
  <circle cx="12" cy="12" r="8" fill="#2aa9e0"/>
  <circle cx="22.5" cy="22.5" r="3.5" fill="#fff"/>
</svg>
