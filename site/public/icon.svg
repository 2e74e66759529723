<svg xmlns="http://www.w3.org/2000/svg" viewBox="0 0 64 64">
  <rect width="64" height="64" rx="14" fill="#a8322d"/>
  <g fill="#ffd23f" stroke="#2a1a22" stroke-width="3" stroke-linejoin="round">
    <path d="M25 9h14v25H8q-4-2-3-8t9-5l11 1z"/>
    <path d="M43 29h14v26H25q-4-2-3-8t9-5l12 1z"/>
  </g>
</svg>
