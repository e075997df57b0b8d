<svg xmlns="http://www.w3.org/2000/svg" viewBox="0 0 32 32">
  <rect width="32" height="32" rx="7" fill="#e8958c"/>
  <path d="M8 19 9 4l7 10 7-10 1 15z" fill="#1e1428"/>
  <path d="M8 23l4-2h8l4 2-8 2z" fill="#fbf2df" stroke="#fbf2df" stroke-width="10" stroke-linejoin="round"/>
</svg>
