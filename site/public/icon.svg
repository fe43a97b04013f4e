<svg xmlns="http://www.w3.org/2000/svg" viewBox="0 0 32 32">
  <rect width="32" height="32" rx="6" fill="#0e1925"/>
  <path d="M15 14h8v7h-8z" fill="#ff5d5d"/>
  <path d="M4 21h5V4h6l8 10h-8v7h13v7H4z" fill="#f2a93b"/>
</svg>
