<svg xmlns="http://www.w3.org/2000/svg" viewBox="0 0 32 32">
  <rect width="32" height="32" rx="7" fill="#15131f"/>
  <g fill="none" stroke="#ff8a4c" stroke-width="2">
    <circle cx="16" cy="16" r="12"/>
    <circle cx="18.5" cy="16" r="7"/>
  </g>
  <circle cx="21" cy="16" r="2.5" fill="#f6ecd9"/>
</svg>
