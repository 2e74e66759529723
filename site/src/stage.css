.floor { display: block; width: 100%; height: 100%; overflow: visible; user-select: none }
.guest { pointer-events: none }
.shadow { fill: #0005 }

.caption { display: grid; place-items: center; height: 3.25rem; margin: 0; padding: 0 0.5rem; text-align: center }
.caption span { padding: 0.3rem 1rem; border-radius: 1rem; background: #140e1ccc; color: var(--chalk); line-height: 1.25 }
.caption .stumbles { color: #ffb095 }
