<svg xmlns="http://www.w3.org/2000/svg" viewBox="0 0 32 32" fill="none" stroke-width="3" stroke-linecap="round">
  <rect width="32" height="32" rx="4" fill="#17566b"/>
  <path d="M5 26h11q10 0 10-10V5" stroke="#f6f0e0"/>
  <path d="M5 26q17-3 19-17" stroke="#f5c451"/>
</svg>
