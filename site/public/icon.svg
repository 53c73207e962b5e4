<svg xmlns="http://www.w3.org/2000/svg" viewBox="0 0 32 32">
  <rect width="32" height="32" rx="7" fill="#101c26"/>
  <path d="M4 5h8v8a4 4 0 0 1-8 0zM20 5h8v8a4 4 0 0 1-8 0z" fill="#d9402f"/>
  <path d="M12 5h8v8a4 4 0 0 1-8 0z" fill="#fff8e7"/>
  <path d="M24 19l3 5a3.4 3.4 0 1 1-6 0z" fill="#7fd0ff"/>
</svg>
