<svg xmlns="http://www.w3.org/2000/svg" viewBox="0 0 32 32">
  <rect width="32" height="32" rx="7" fill="#0f6b63"/>
  <path d="M4 19h24l-4 7H8z" fill="#fff"/>
  <rect x="10" y="6" width="12" height="11" rx="1.5" fill="#e3b95c"/>
  <path d="m13 11.5 2.2 2.2 4-4.4" fill="none" stroke="#0f6b63" stroke-width="2"/>
</svg>
