<svg xmlns="http://www.w3.org/2000/svg" viewBox="0 0 32 32">
  <rect width="32" height="32" rx="6" fill="#fffdf6"/>
  <path d="M4 5h11v6H4zM8.5 11h2v16h-2z" fill="#b4233c"/>
  <path d="M17 13h11v6H17zM21.5 5h2v22h-2z" fill="#226b36"/>
</svg>
