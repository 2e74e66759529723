.floor { display: block; width: 100%; height: 100%; overflow: visible; user-select: none }
.ring { fill: #ffe9b812; stroke: var(--chalk); stroke-opacity: 0.5; stroke-width: 3 }
.guest { pointer-events: none }
.shadow { fill: #0005 }
