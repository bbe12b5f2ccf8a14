<svg xmlns="http://www.w3.org/2000/svg" viewBox="0 0 32 32">
  <path fill="#d31e25" d="M1 16Q10 1 23 13L31 7Q28 16 31 25L23 19Q10 31 1 16Z"/>
  <path fill="none" stroke="#f6c453" stroke-width="1.5" d="M11 10q4 6 0 12M16 11q3 5 0 10"/>
  <circle cx="7" cy="14" r="1.6" fill="#f6c453"/>
</svg>
