<svg xmlns="http://www.w3.org/2000/svg" viewBox="0 0 480 120">
  <path fill="#54262a" d="M0 0h480v120H0z"/>
  <path stroke="#3d1b21" stroke-width="2" d="M30 0v120M60 0v120M90 0v120M150 0v120M180 0v120M210 0v120M240 0v120M270 0v120M300 0v120M330 0v120M390 0v120M420 0v120M450 0v120M479 0v120"/>
  <path fill="none" stroke="#7b4d33" stroke-width="11" d="M120 0v120M360 0v120M60 0l60 62 60-62M300 0l60 62 60-62"/>
  <g fill="#c99b45" stroke="#8a6428" stroke-width="2">
    <path d="M160 93h56v26h-56zM216 93h56v26h-56zM188 67h56v26h-56zM400 93h56v26h-56z"/>
    <path d="M176 93v26M200 93v26M232 93v26M256 93v26M204 67v26M228 67v26M416 93v26M440 93v26"/>
  </g>
  <path fill="#d9c6a5" d="M418 92q-8-14-1-30l6 4h10l6-4q7 16-1 30z"/>
  <path stroke="#2a1a22" stroke-width="4" stroke-linecap="round" d="M423 73v.1M433 73v.1"/>
  <path fill="none" stroke="#b08a5c" stroke-width="3" d="M50 120l10-50M52 50l-3 17 21 4 3-17M63 50l-3 20"/>
</svg>
