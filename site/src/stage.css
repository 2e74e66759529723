.floor { display: block; width: 100%; height: 100%; overflow: visible; user-select: none }
.guest, .marker { pointer-events: none }
.shadow { fill: #0005 }

.caption, .forecast { display: grid; margin: 0; padding: 0 0.5rem; text-align: center }
.caption { place-items: end center; height: 3.25rem }
.forecast { place-items: start center; height: 1.9rem; padding-top: 2px }
.caption span, .forecast span { padding: 0.3rem 1rem; border-radius: 1rem; background: #140e1ccc; color: var(--chalk); line-height: 1.25 }
.forecast span { padding-block: 0.1rem }
.caption .stumbles { color: #ffb095 }

/* A hint lies over the backdrop, so it moves nothing, and it stays in view as the page scrolls. */
.hint {
  position: sticky;
  inset-block: 0;
  z-index: 1;
  grid-area: 1 / 1;
  display: grid;
  place-items: center;
  height: 2.75rem;
  margin: 0;
  padding: 0 0.5rem;
  font-size: 0.93rem;
  text-align: center;
}
.hint span { padding: 0.15rem 1rem; border-radius: 1rem; background: var(--gold); box-shadow: 0 1px 6px #000a; color: var(--ink); line-height: 1.25 }

.ribbon { fill: none; stroke: var(--dress); stroke-linecap: round; pointer-events: none; animation: appear 0.35s }
.glow { stroke-width: 92; stroke-opacity: 0.28 }
.band { stroke-width: 9 }
@keyframes appear { from { opacity: 0 } }

.oops { fill: #fff; stroke: var(--ink); stroke-width: 6; stroke-linejoin: round; paint-order: stroke; font: italic 700 26px var(--font-heading); text-anchor: middle; pointer-events: none }

@media (prefers-reduced-motion: no-preference) {
  .body { transform-origin: 0 36px }
  .wobbly { animation: wobble 1.3s ease-in-out infinite alternate }
  .reunited .happy { animation: jump 0.32s ease-out 12 alternate }
}
@keyframes wobble { from { rotate: -4deg } to { rotate: 4deg } }
@keyframes jump { to { translate: 0 -14px } }

@media (max-height: 479px) {
  .caption { height: 2.6rem; font-size: 0.8rem }
  .forecast { height: 1.4rem; font-size: 0.8rem }
}

/* Here it's in a column with the stage, and gives back its own height and the gap. */
@media (max-width: 567px), (max-width: 860px) and (min-height: 480px) {
  .hint { margin-bottom: calc(-2.75rem - 0.6rem) }
}

/* A phone on its side has no backdrop, so there it takes the place of the page's title. */
@media (min-width: 568px) and (max-height: 479px) {
  .hint { margin-top: calc(-2.75rem - 2px); padding: 0; background: var(--night); font-size: 0.85rem }
}
