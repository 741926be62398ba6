<svg xmlns="http://www.w3.org/2000/svg" viewBox="0 0 32 32">
  <rect width="32" height="32" rx="7" fill="#17392e"/>
  <path d="M8 17a8 8 0 0 1 16 0z" fill="#f2c14e"/>
  <path d="M6 21h20M10 25h12" stroke="#f6f1e1" stroke-width="2" stroke-linecap="round"/>
</svg>
