<svg xmlns="http://www.w3.org/2000/svg" viewBox="0 0 32 32">
  <rect width="32" height="32" rx="7" fill="#0a0d16"/>
  <path d="M2 26 Q9 -14 16 26 Q9 -2 2 26 M16 26 Q23 -14 30 26 Q23 -2 16 26" fill="#5fd4ff"/>
  <path d="M5 26 Q10.5 4 16 26 Q10.5 14 5 26 M16 26 Q21.5 4 27 26 Q21.5 14 16 26" fill="#ffb43a"/>
  <circle cx="16" cy="26" r="3" fill="#4dea9c"/>
</svg>
