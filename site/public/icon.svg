<svg xmlns="http://www.w3.org/2000/svg" viewBox="0 0 32 32">
  <rect width="32" height="32" rx="7" fill="#2451a6"/>
  <path d="M8 25v-4M16 25V15M24 25V7" stroke="#fff" stroke-width="5" stroke-linecap="round"/>
</svg>
