<svg xmlns="http://www.w3.org/2000/svg" viewBox="0 0 32 32">
  <rect width="32" height="32" rx="7" fill="#0f6b66"/>
  <path d="M7 21Q16 1 25 21" fill="none" stroke="#fff" stroke-width="2.5"/>
  <g fill="#fff"><circle cx="7" cy="22" r="3.5"/><circle cx="16" cy="22" r="1.5"/><circle cx="25" cy="22" r="3.5"/></g>
</svg>
