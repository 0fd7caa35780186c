<svg xmlns="http://www.w3.org/2000/svg" viewBox="0 0 32 32">
  <circle cx="16" cy="16" r="16" fill="#eef0c6"/>
  <path d="M16 15 10 12 8 8M16 15l6-3 2-4M16 15H9l-4 3M16 15h7l4 3M16 16l-6 4-2 6M16 16l6 4 2 6M15 7l-3-4M17 7l3-4" fill="none" stroke="#3b1207" stroke-width="1.3" stroke-linecap="round"/>
  <g fill="#82300f">
    <circle cx="16" cy="8.5" r="3"/>
    <ellipse cx="16" cy="15" rx="2.2" ry="3.6"/>
    <ellipse cx="16" cy="23.5" rx="3.8" ry="5"/>
  </g>
</svg>
