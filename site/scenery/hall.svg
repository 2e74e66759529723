<svg xmlns="http://www.w3.org/2000/svg" viewBox="0 0 480 120">
  <path fill="#47305a" d="M0 0h480v120H0z"/>
  <path fill="#4c2f2b" d="M0 98h480v22H0z"/>
  <g id="bay">
    <path fill="#1d2148" stroke="#b08a5c" stroke-width="3" d="M54 96V62a26 26 0 0 1 52 0v34zM80 36v60M54 68h52"/>
    <path fill="#a8322d" d="M38 30h30q-2 34-20 46l6 24H38zM122 30H92q2 34 20 46l-6 24h16z"/>
    <path fill="#d9a441" d="M168 120l7-24-15-26q20-16 40 0l-15 26 7 24z"/>
    <path fill="none" stroke="#8a6428" stroke-width="2" d="M173 96h14M178 96l-7-28M182 96l7-28M180 96v24"/>
    <ellipse fill="#d9772b" cx="210" cy="110" rx="14" ry="10"/>
    <path fill="none" stroke="#9a4d18" stroke-width="2" d="M210 96v24M205 101q-6 9 0 18M215 101q6 9 0 18"/>
  </g>
  <use href="#bay" x="240"/>
</svg>
