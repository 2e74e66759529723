.clockwise { --way: var(--chalk) }
.anticlockwise { --way: var(--stumble) }
.ring.is-idle, .hub[aria-disabled="true"] { --way: var(--chalk) }

.track {
  fill: var(--way);
  fill-opacity: 0.07;
  stroke: var(--way);
  stroke-opacity: 0.6;
  stroke-width: 3;
  transition: all 0.2s;
}
.arrow path { fill: var(--way); stroke: var(--ink); stroke-width: 1.5; stroke-linejoin: round; transition: scale 0.2s }

.ring, .arrows, .hub, .arrow { transition: opacity 0.2s }
/* A ring's arrows are about the next call, so they'd mislead while it's still making the last. */
.is-idle .arrow { opacity: 0; transition-duration: 0s }
.ring.part-left_out, .arrows.part-left_out { opacity: 0.25 }
.hub.part-left_out { opacity: 0.4 }
.hub.part-pulled .disc { fill: var(--ink); stroke: var(--way) }
.hub.part-pulled .letter { fill: var(--way) }
.is-turning .track, .part-called .track, .part-pulled .track { fill-opacity: 0.16; stroke-opacity: 1; stroke-width: 6 }
.part-pulled .track { fill-opacity: 0.08; stroke-width: 4; stroke-dasharray: 10 9 }
.part-called .arrow path { scale: 1.5 }
.part-pulled .arrow path { scale: 1.2 }

.hub { cursor: pointer; outline: none; touch-action: manipulation; -webkit-tap-highlight-color: transparent }
.hub[aria-disabled="true"] { cursor: default; opacity: 0.25 }
.reach { fill: transparent }
.is-advised .reach { fill: #ffcf5655; stroke: var(--gold); stroke-width: 4 }
.hub:focus-visible .reach { stroke: #fff; stroke-width: 3 }
.disc { fill: var(--way); stroke: var(--ink); stroke-width: 2; transition: fill 0.2s, scale 0.15s }
.hub.part-called .disc { scale: 1.1 }
.hub.part-called:active .disc { scale: 0.92 }
.hub text { fill: var(--ink); text-anchor: middle; font-weight: 700 }
.letter { font-family: var(--font-heading); font-size: 36px }
.shaft { fill: none; stroke: var(--way); stroke-width: 5; stroke-linecap: round }
.tip { fill: var(--way) }
.no-pull { visibility: hidden }
.pull rect { fill: var(--ink); stroke: var(--way); stroke-width: 2 }
.hub .pull text { fill: #fff; font-size: 19px }
