<svg xmlns="http://www.w3.org/2000/svg" viewBox="0 0 32 32">
  <path d="M6 12 6 1 14 7ZM26 12 26 1 18 7Z" fill="#ffd166"/>
  <circle cx="16" cy="18" r="13" fill="#6cd0c3"/>
  <circle cx="16" cy="15" r="6" fill="#fff"/>
  <circle cx="17" cy="16" r="3" fill="#2a1a45"/>
  <path d="M10 23q6 7 12 0Z" fill="#2a1a45"/>
</svg>
