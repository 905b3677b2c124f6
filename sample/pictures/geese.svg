<svg xmlns="http://www.w3.org/2000/svg" viewBox="0 0 290 150">
  <rect width="290" height="150" fill="#ddd"/>
  <rect y="115" width="290" height="35" fill="#999"/>
  <path d="M70 60l12 8 12-8M120 42l12 8 12-8M170 58l12 8 12-8" fill="none" stroke="#333" stroke-width="3"/>
</svg>
