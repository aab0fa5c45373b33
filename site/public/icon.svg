<svg xmlns="http://www.w3.org/2000/svg" viewBox="-8 -8 16 16">
  <path d="M-7 6q3-2 3-7a4 4.5 0 0 1 8 0q0 5 3 7z" fill="#e0a526"/>
</svg>
