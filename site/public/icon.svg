<svg xmlns="http://www.w3.org/2000/svg" viewBox="0 0 32 32" fill="none" stroke-width="3" stroke-linecap="round">
  <rect width="32" height="32" rx="7" fill="#0d131b"/>
  <path d="M7.3 23a10 10 0 1 1 17.4 0" stroke="#38bdf8"/>
  <path d="m16 19 4-5" stroke="#eef4fa"/>
</svg>
