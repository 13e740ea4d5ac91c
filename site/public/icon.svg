<svg xmlns="http://www.w3.org/2000/svg" viewBox="0 0 32 32" fill="none" stroke="#12998a" stroke-width="3">
  <rect x="2" y="9" width="8" height="14" rx="2" fill="#12998a"/>
  <path d="M10 16h14M10 16c8 0 4-11 14-11M10 16c8 0 4 11 14 11"/>
  <g stroke="none"><circle cx="27" cy="5" r="4" fill="#12998a"/><circle cx="27" cy="16" r="4" fill="#f2a516"/><circle cx="27" cy="27" r="4" fill="#d6336c"/></g>
</svg>
