/* Where the page's parts go. It has three layouts, and every query on the window's size is here.

     Layout     Width          Height         The card
     wide       861 and over   480 and over   is beside the stage
     sideways   568 and over   under 480      is beside the stage, and both are tighter
     stacked    any other window              has its parts above and below the stage

   The other sheets come after this one, so a rule that overrides them starts with `main` or `.page`,
   which makes it the more specific. */

/* Wide, which the other two start from. */

.page { display: grid; grid-template-rows: auto minmax(0, 1fr); height: 100dvh; min-height: 300px }
.masthead { display: flex; align-items: center; gap: 0.5rem; padding: 0.6rem 1.25rem }
main {
  /* The backdrop is never shorter than this, since a hint lies over it. */
  --hint-height: 2.75rem;
  --main-gap: 1rem;
  display: grid;
  grid-template-columns: minmax(0, 1fr) min(23rem, 42vw);
  gap: var(--main-gap);
  min-height: 0;
  padding: 0 1rem 1rem;
}

/* A hint takes no room in any layout, so it moves nothing. Here it shares the stage's cell. */
.hint, .stage { grid-area: 1 / 1 }
.stage { grid-template-rows: clamp(var(--hint-height), 14%, 8rem) minmax(0, 1fr) auto auto }

.dance-card { display: flex; flex-direction: column; gap: clamp(0.5rem, 5dvh - 2.1rem, 1.3rem); padding: 1.1rem 1.4rem; overflow-y: auto }

/* Sideways, as for a phone on its side. */

@media (min-width: 568px) and (max-height: 479px) {
  main .stage { grid-template-rows: minmax(0, 1fr) auto auto }
  main .backdrop { display: none }
  main .dance-card { padding: 0.8rem 1rem; outline: none }
  main .couples { order: 1 }

  /* With no backdrop, a hint is lifted over the page's title, and a little clear of the stage. */
  main .hint {
    --clearance: 2px;
    margin-top: calc(-1 * (var(--hint-height) + var(--clearance)));
    padding: 0;
    background: var(--night);
    font-size: 0.85rem;
  }
}

/* Where it's also narrow, a button hasn't room for both an icon and its words. */
@media (min-width: 568px) and (max-width: 860px) and (max-height: 479px) {
  main .controls svg { display: none }
}

/* Stacked, as for an upright phone or tablet. */

@media (max-width: 567px), (max-width: 860px) and (min-height: 480px) {
  .page { height: auto; min-height: 100dvh }
  /* A win's button takes the focus. This only scrolls it just into view, so "From here" isn't lost. */
  :root:has(.message.reunited) { scroll-padding-top: calc(100dvh - 6rem) }

  /* A touch screen's buttons are 44px square. They fill this height, and the title wraps if it must. */
  .masthead { min-height: 2.8rem; padding: 0 0.25rem 0 0.75rem; gap: 0 }
  .page .masthead h1 { font-size: 1.35rem; line-height: 1; white-space: normal }
  .masthead button:not(.icon) { padding-inline: 0.35rem }

  main { --main-gap: 0.6rem; display: flex; flex-direction: column; padding: 0.6rem 0; background: var(--paper); color: var(--ink) }
  main .stage { grid-template-rows: var(--hint-height) minmax(0, 1fr) auto auto; height: min(100vw + 5rem, 58dvh); min-height: 21rem; border-radius: 0 }

  /* A hint comes before the stage in the column, and gives back its own height and the gap. */
  main .hint { margin-bottom: calc(-1 * (var(--hint-height) + var(--main-gap))) }

  main .dance-card { display: contents }
  .dance-card > * { margin-inline: 0.75rem }
  main :is(.heading, .tune, .from-here) { order: -1 }
  main .couples { order: 1 }
}

/* Where it's wide enough, and tall enough to show them with the floor, the buttons are one row. */
@media (min-width: 375px) and (max-width: 860px) and (min-height: 480px) {
  main .heading h2 { font-size: 1.6rem }
  main .controls { grid-template-columns: repeat(6, auto); gap: 0.25rem }
  main .controls button { flex-direction: column; gap: 0.1rem; min-width: 3rem; height: 3.2rem; font-size: 0.78rem }
}

/* Both sideways and stacked have the tune on one line. */

@media (max-width: 860px), (max-height: 479px) {
  main .tune ol { grid-template-columns: none; grid-auto-flow: column; grid-auto-columns: minmax(0, 4rem) }
  main .tune li svg { height: 2.3rem }
}

/* Sideways has a smaller caption, and so does a stacked window that's as short. */

@media (max-height: 479px) {
  main .caption { height: 2.6rem; font-size: 0.8rem }
  main .forecast { height: 1.4rem; font-size: 0.8rem }
}
