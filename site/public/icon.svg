<svg xmlns="http://www.w3.org/2000/svg" viewBox="0 0 32 32">
  <rect width="32" height="32" rx="6" fill="#fdf9f0"/>
  <circle cx="10" cy="10" r="6" fill="#14a0e0"/>
  <circle cx="22" cy="10" r="6" fill="#ec1872"/>
  <circle cx="10" cy="22" r="6" fill="#fdd813"/>
  <circle cx="22" cy="22" r="6" fill="#161418"/>
</svg>
