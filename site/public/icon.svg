<svg xmlns="http://www.w3.org/2000/svg" viewBox="0 0 32 32" fill="none" stroke-linecap="round">
  <rect width="32" height="32" rx="7" fill="#f5dca4"/>
  <path d="M15 28q2-8 1-15" stroke="#8a5f3a" stroke-width="3"/>
  <path d="M16 13q-7-3-11 4M16 13q7-3 11 4M16 13q-4-7-9-5M16 13q4-7 9-5M16 13V5" stroke="#2f7a48" stroke-width="3"/>
</svg>
