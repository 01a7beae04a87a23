<svg xmlns="http://www.w3.org/2000/svg" viewBox="0 0 32 32">
  <rect x="5" y="5" width="22" height="22" rx="3" fill="#ffc91f" transform="rotate(45 16 16)"/>
  <path d="M16 5.5l4 6h-8zM16 26.5l4-6h-8zM9 14.5h14v3H9z" fill="#1b1f23"/>
</svg>
