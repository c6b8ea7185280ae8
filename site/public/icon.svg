<svg xmlns="http://www.w3.org/2000/svg" viewBox="0 0 32 32">
  <rect x="3" y="0" width="12" height="28" rx="4" fill="#ffb59e"/>
  <rect x="17" y="4" width="12" height="28" rx="4" fill="#8fdcc9"/>
  <g fill="#1c2140">
    <circle cx="9" cy="6" r="3"/>
    <circle cx="9" cy="14" r="3"/>
    <circle cx="23" cy="18" r="3"/>
  </g>
</svg>
