<svg xmlns="http://www.w3.org/2000/svg" viewBox="0 0 32 32">
  <rect x="4" y="1" width="24" height="30" rx="3" fill="#1f5f6b"/>
  <path d="M9 9h14M9 14h10M9 19h13M9 24h7" stroke="#faf7f0" stroke-width="2" stroke-linecap="round"/>
</svg>
