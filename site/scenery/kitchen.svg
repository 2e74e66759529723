<svg xmlns="http://www.w3.org/2000/svg" viewBox="0 0 480 120">
  <path fill="#7d654c" d="M0 0h480v120H0z"/>
  <path fill="#5a4132" d="M0 96h480v24H0z"/>
  <path fill="#8a4536" d="M50 0h120v120H50z"/>
  <path fill="#23161c" d="M72 120V90a38 30 0 0 1 76 0v30z"/>
  <path fill="#f08a2c" d="M88 120q-6-16 8-26 0 10 6 10 0-16 12-24-2 16 8 22l6-8q12 14 4 26z"/>
  <path fill="#ffd84a" d="M100 120q-2-12 11-20 12 10 9 20z"/>
  <path fill="#43292a" d="M42 50h136v7H42zM210 78h130v5H210z"/>
  <g fill="#ece4d4" stroke="#4a6fb0" stroke-width="3">
    <circle cx="230" cy="64" r="12"/><circle cx="260" cy="64" r="12"/><circle cx="290" cy="64" r="12"/>
    <path d="M314 76q-6-10 0-20h14q6 10 0 20z"/>
  </g>
  <path fill="#272350" stroke="#43292a" stroke-width="4" d="M380 42h30v44h-30zM410 42h30v44h-30zM380 64h60"/>
  <circle fill="#fff0cf" cx="427" cy="53" r="5"/>
</svg>
