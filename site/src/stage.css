.floor { display: block; width: 100%; height: 100%; overflow: visible; user-select: none }
.guest, .marker { pointer-events: none }
.shadow { fill: #0005 }

.caption, .forecast { display: grid; margin: 0; padding: 0 0.5rem; text-align: center }
.caption { place-items: end center; height: 3.25rem }
.forecast { place-items: start center; height: 1.9rem; padding-top: 2px }
.caption span, .forecast span { padding: 0.3rem 1rem; border-radius: 1rem; background: #140e1ccc; color: var(--chalk); line-height: 1.25 }
.forecast span { padding-block: 0.1rem }
.caption .stumbles { color: #ffb095 }

.ribbon { fill: none; stroke: var(--dress); stroke-linecap: round; pointer-events: none; animation: appear 0.35s }
.glow { stroke-width: 92; stroke-opacity: 0.28 }
.band { stroke-width: 9 }
@keyframes appear { from { opacity: 0 } }

.oops { fill: #fff; stroke: var(--ink); stroke-width: 6; stroke-linejoin: round; paint-order: stroke; font: italic 700 26px var(--font-heading); text-anchor: middle; pointer-events: none }

@media (prefers-reduced-motion: no-preference) {
  .body { transform-origin: 0 36px }
  .wobbly { animation: wobble 1.3s ease-in-out infinite alternate }
  .reunited .happy { animation: jump 0.32s ease-out 12 alternate }
}
@keyframes wobble { from { rotate: -4deg } to { rotate: 4deg } }
@keyframes jump { to { translate: 0 -14px } }
