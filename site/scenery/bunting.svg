<svg xmlns="http://www.w3.org/2000/svg" viewBox="0 0 240 120">
  <radialGradient id="glow"><stop stop-color="#ffcf56" stop-opacity=".6"/><stop offset="1" stop-color="#ffcf56" stop-opacity="0"/></radialGradient>
  <path fill="none" stroke="#d9c6a5" stroke-width="1.5" d="M0 2q120 32 240 0"/>
  <path fill="#e5484d" d="M8 4l22 5-15 17zM180 14l22-3-8 21z"/>
  <path fill="#fff0cf" d="M38 11l22 3-14 18zM210 9l22-5-7 22z"/>
  <path fill="#3f8cff" d="M70 15l22 2-13 19z"/>
  <path fill="#45b84f" d="M148 17l22-2-9 21z"/>
  <circle fill="url(#glow)" cx="120" cy="33" r="32"/>
  <ellipse fill="#ffdf8a" cx="120" cy="33" rx="10" ry="11"/>
  <path fill="#43292a" d="M115 18h10v5h-10zM116 43h8v3h-8z"/>
</svg>
