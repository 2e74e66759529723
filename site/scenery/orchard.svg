<svg xmlns="http://www.w3.org/2000/svg" viewBox="0 0 480 120">
  <path fill="#3a2a58" d="M0 0h480v120H0z"/>
  <path fill="#1f3a3a" d="M0 96q120-30 240-4t240 4v24H0z"/>
  <g id="tree">
    <path fill="#5d3a2a" d="M74 120l3-44h10l3 44z"/>
    <path fill="#2f6b42" d="M50 90a22 22 0 0 1-6-42 26 26 0 0 1 38-18 26 26 0 0 1 38 18 22 22 0 0 1-6 42z"/>
    <path stroke="#e5484d" stroke-width="9" stroke-linecap="round" d="M50 70v.1M68 52v.1M84 74v.1M100 50v.1M116 70v.1M104 115v.1"/>
  </g>
  <use href="#tree" transform="translate(178 18) scale(.85)"/>
  <use href="#tree" transform="translate(482) scale(-1 1)"/>
  <path fill="none" stroke="#b08a5c" stroke-width="3" d="M336 120l24-62M350 120l24-62M341 108h14M346 94h14M352 80h14M357 66h14"/>
</svg>
