<svg xmlns="http://www.w3.org/2000/svg" viewBox="0 0 60 60">
  <path d="M5 14Q9 7 23 5V2h14v3Q51 7 55 14v44H5Z" fill="#272d33"/>
  <path d="M9 16h42v38H9Z" fill="#fffdf8"/>
  <path d="M9 28h42v26H9Z" fill="#2b86b3"/>
</svg>
