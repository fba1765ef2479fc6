<svg xmlns="http://www.w3.org/2000/svg" viewBox="0 0 40 40">
  <path d="M7 7v26c0 2.8 5.8 5 13 5s13-2.2 13-5V7z" fill="#a9b0ac"/>
  <path d="M7 11v19c0 2.8 5.8 5 13 5s13-2.2 13-5V11c0 2.8-5.8 5-13 5S7 13.8 7 11z" fill="#24603c"/>
  <ellipse cx="20" cy="7" rx="13" ry="5" fill="#dfe3df"/>
  <ellipse cx="20" cy="7" rx="9.5" ry="3" fill="none" stroke="#a9b0ac"/>
  <g fill="#b5dd7b"><circle cx="13.5" cy="25.5" r="3"/><circle cx="20" cy="26.5" r="3"/><circle cx="26.5" cy="25.5" r="3"/></g>
</svg>
