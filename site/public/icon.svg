<svg xmlns="http://www.w3.org/2000/svg" viewBox="0 0 32 32">
  <path d="M11 9V4h10v5" fill="none" stroke="#232741" stroke-width="3" stroke-linejoin="round"/>
  <rect x="2" y="8" width="28" height="21" rx="5" fill="#e5484d"/>
  <path d="M2 16h28" stroke="#a82733" stroke-width="2"/>
  <rect x="13" y="13" width="6" height="8" rx="2" fill="#fff3c9"/>
</svg>
