<svg xmlns="http://www.w3.org/2000/svg" viewBox="0 0 64 64" stroke="#24382a" stroke-width="3" stroke-linecap="round">
  <ellipse cx="32" cy="40" rx="29" ry="20" fill="#7dbb4f"/>
  <circle cx="19" cy="20" r="11" fill="#fffbe8"/>
  <circle cx="45" cy="20" r="11" fill="#fffbe8"/>
  <path d="M 19 21 h 0.1 M 45 21 h 0.1" stroke-width="10"/>
  <path d="M 15 42 q 17 13 34 0" fill="none"/>
</svg>
