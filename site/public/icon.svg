<svg xmlns="http://www.w3.org/2000/svg" viewBox="0 0 32 32">
  <rect width="32" height="32" rx="7" fill="#23395b"/>
  <g stroke-width="4" stroke-linecap="round">
    <path d="M8 9h5" stroke="#8fcaff"/>
    <path d="M19 9h5M8 16h7" stroke="#ffe066"/>
    <path d="M21 16h3" stroke="#ffa3c0"/>
    <path d="M8 23h12" stroke="#8fe3ac"/>
  </g>
</svg>
