<svg xmlns="http://www.w3.org/2000/svg" viewBox="0 0 32 32" fill="none" stroke-width="3">
  <circle cx="16" cy="16" r="15" fill="#0d1830" stroke="#d3e3db" stroke-width="2"/>
  <path d="M16 16V2" stroke="#7fe7ff"/>
  <path d="M16 16 4 23" stroke="#ff9ed2"/>
  <path d="m16 16 12 7" stroke="#ffe08a"/>
  <circle cx="16" cy="16" r="2.4" fill="#fff"/>
</svg>
