<svg xmlns="http://www.w3.org/2000/svg" viewBox="0 0 480 120">
  <path fill="#22305a" d="M0 0h480v120H0z"/>
  <path stroke="#fff0cf" stroke-width="2" stroke-linecap="round" d="M20 50v.1M150 46v.1M232 58v.1M455 44v.1M290 40v.1"/>
  <path fill="#1c3c40" d="M0 98q120-26 240-4t240 4v22H0z"/>
  <path fill="#6b6a80" d="M50 120V62h30v28h62v30z"/>
  <path fill="#46405c" d="M46 62l19-46 19 46zM80 92V74h54l14 18z"/>
  <path fill="#a8946f" d="M190 120V94h62v26zM400 120V94h56v26z"/>
  <path fill="#7a5a35" d="M182 96l14-24h50l14 24zM392 96l14-24h44l14 24z"/>
  <path fill="#ffcf56" d="M60 86v-8a5 5 0 0 1 10 0v8zM92 100h8v12h-8zM118 100h8v12h-8zM200 102h12v10h-12zM230 102h12v10h-12zM412 102h12v10h-12z"/>
  <g fill="none" stroke-width="2.5">
    <path stroke="#ff74b1" d="M326 42q-8 50-42 76M326 42q4 50 20 78"/>
    <path stroke="#ffd84a" d="M326 42q8 50 42 76M326 42q-4 50-20 78"/>
    <path stroke="#fff0cf" stroke-width="4" d="M326 36v84"/>
  </g>
</svg>
