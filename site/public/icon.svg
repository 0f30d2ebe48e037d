<svg xmlns="http://www.w3.org/2000/svg" viewBox="0 0 32 32">
  <rect width="32" height="32" rx="7" fill="#71357c"/>
  <path d="M12 18Q3 17 3 9l5 3Q6 6 10 2l3 7q0-5 6-7l-1 12z" fill="#ffd83a"/>
  <path d="M8 32V21a9 9 0 0 1 18 0l-2 11z" fill="#fffefa"/>
  <path d="M22 19q9-2 5 10-6-3-5-10z" fill="#262230"/>
  <circle cx="18" cy="19" r="2" fill="#211a26"/>
</svg>
