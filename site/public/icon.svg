<svg xmlns="http://www.w3.org/2000/svg" viewBox="0 0 32 32">
  <path d="M4 6h17l9 9v9H1V9a3 3 0 0 1 3-3z" fill="#c4472f"/>
  <path d="M5 10h12v7H5zM20 10h2l5 5v2h-7z" fill="#fbf3df"/>
  <circle cx="8" cy="25" r="4" fill="#33302b"/>
  <circle cx="23" cy="25" r="4" fill="#33302b"/>
</svg>
