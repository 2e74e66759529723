@import "stet/look";

@palette { color: #a8322d; gray: warm }

:root {
  --font-heading: "Iowan Old Style", "Palatino Linotype", Palatino, Georgia, "Liberation Serif", serif;
  --font-size: 15px;
  --radius: 10px;
  --ink: #2a1a22;
  --paper: #fbf1dc;
  --chalk: #fff0cf;
  --night: #1c1529;
  --gold: #ffcf56;
  /* Barnaby wears this color, and so does every arrow that he turns round. */
  --stumble: #ff6b3d;
}

/* Color blindness leaves little but lightness and blue against yellow, so these differ in those.
   test/partners.mjs measures them. */
.couple-star { --dress: #1480fb }
.couple-heart { --dress: #ff95e7; --emblem: #9c0f4e }
.couple-sun { --dress: #ffd84a; --emblem: #8a4b00 }
.couple-leaf { --dress: #45b84f; --emblem: #0b3d17 }
.couple-moon { --dress: #9764bc }
.couple-drop { --dress: #a4ffeb; --emblem: #0b5c66 }


h1, h2, h3 { font-family: var(--font-heading) }

.page { background: var(--night); display: grid; grid-template-rows: auto minmax(0, 1fr); height: 100dvh; min-height: 300px }
.masthead { display: flex; align-items: center; gap: 0.5rem; padding: 0.6rem 1.25rem; color: var(--chalk) }
.masthead h1 { margin: 0 auto 0 0; font-size: 1.7rem; font-style: italic; white-space: nowrap }
.masthead button { background: none; color: inherit }
.masthead button:hover { background: #ffffff22 }

dialog { background: var(--paper); color: var(--ink) }
dialog > header { display: flex; align-items: center; gap: 0.75rem }
dialog > header h2 { margin: 0 auto 0 0; font-size: 1.7rem }
dialog > header p { margin: 0 }

main { display: grid; grid-template-columns: minmax(0, 1fr) min(23rem, 42vw); gap: 1rem; min-height: 0; padding: 0 1rem 1rem }

.dance-card {
  display: flex;
  flex-direction: column;
  gap: clamp(0.5rem, 5dvh - 2.1rem, 1.3rem);
  padding: 1.1rem 1.4rem;
  overflow-y: auto;
  border-radius: 14px;
  outline: 1px solid #c9b58e;
  outline-offset: -7px;
  background: var(--paper);
  color: var(--ink);
}
:is(.tune, .from-here, .couples) > h3 { display: flex; justify-content: space-between; margin: 0 0 0.4rem; font: 400 0.95rem var(--font-sans) }

/* On a narrow screen that isn't a phone on its side, the card's parts go above and below the floor. */
@media (max-width: 567px), (max-width: 860px) and (min-height: 480px) {
  .page { height: auto; min-height: 100dvh }
  /* A win's button takes the focus. This only scrolls it just into view, so the row isn't lost. */
  :root:has(.message.reunited) { scroll-padding-top: calc(100dvh - 6rem) }
  /* A touch screen's buttons are 44px square. They fill this height, and the title wraps if it must. */
  .masthead { min-height: 2.8rem; padding: 0 0.25rem 0 0.75rem; gap: 0 }
  .masthead h1 { font-size: 1.35rem; line-height: 1; white-space: normal }
  .masthead button:not(.icon) { padding-inline: 0.35rem }
  main { display: flex; flex-direction: column; gap: 0.6rem; padding: 0.6rem 0; background: var(--paper); color: var(--ink) }
  .dance-card { display: contents }
  .dance-card > * { margin-inline: 0.75rem }
  .dance-card > :is(.heading, .tune, .from-here) { order: -1 }
  .dance-card > .couples { order: 1 }
}

@media (min-width: 568px) and (max-height: 479px) {
  .dance-card { padding: 0.8rem 1rem; outline: none }
  .dance-card > .couples { order: 1 }
}
