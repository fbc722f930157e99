<svg xmlns="http://www.w3.org/2000/svg" viewBox="0 0 32 32">
  <rect width="32" height="32" rx="7" fill="#a8481c"/>
  <path d="M7 6h7v4H7zM7 11.5h7V22H7zM7 23.5h7V26H7z" fill="#f0b98a"/>
  <path d="M18 6h7v5.6h-7zM18 13.2h7v5.6h-7zM18 20.4h7V26h-7z" fill="#fff"/>
</svg>
