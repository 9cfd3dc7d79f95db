<svg xmlns="http://www.w3.org/2000/svg" viewBox="2 2 96 96" stroke="#38263b" stroke-width="4" stroke-linejoin="round">
  <path fill="#ffcf3f" d="M9 49q10 9 24 7q10-2 17-3a20 20 0 1 1 25 0q8 7 7 16q-3 18-34 18q-37 0-39-38z"/>
  <path fill="#f58a2b" d="M78 35q8 2 17 0q1 11-11 12q-9 0-6-12z"/>
  <circle cx="68" cy="33" r="2"/>
</svg>
