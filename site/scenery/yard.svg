<svg xmlns="http://www.w3.org/2000/svg" viewBox="0 0 480 120">
  <path fill="#272350" d="M0 0h480v120H0z"/>
  <path stroke="#fff0cf" stroke-width="2" stroke-linecap="round" d="M20 44v.1M300 50v.1M332 38v.1M455 56v.1M270 34v.1"/>
  <path fill="#b39a78" d="M40 58h210v62H40z"/>
  <path fill="#5d3a34" d="M26 60l26-36h186l26 36zM200 12h16v14h-16z"/>
  <path fill="none" stroke="#43292a" stroke-width="4" d="M42 60v60M248 60v60M116 60v60M174 60v60M42 108h74M174 108h74"/>
  <path fill="#ffcf56" stroke="#43292a" stroke-width="3" d="M60 72h19v24H60zM79 72h19v24H79zM192 72h19v24h-19zM211 72h19v24h-19z"/>
  <path fill="#6e2f2a" d="M130 120V88a15 15 0 0 1 30 0v32z"/>
  <path fill="#4a4258" d="M250 94h230v26H250zM0 94h40v26H0z"/>
  <g fill="#8a5a38" stroke="#43292a" stroke-width="2">
    <path d="M286 119q-7-17 0-34h24q7 17 0 34zM283 94h30M283 110h30"/>
    <path d="M320 119q-7-17 0-34h24q7 17 0 34zM317 94h30M317 110h30"/>
    <path fill="none" stroke="#a5754a" stroke-width="3" d="M390 98a21 21 0 1 1 0 .1h42M411 77v42M396 83l30 30M426 83l-30 30"/>
  </g>
</svg>
