@import "stet/look";
@import "./layouts.css";

@palette { color: #a8322d; gray: warm }

:root {
  --font-heading: "Iowan Old Style", "Palatino Linotype", Palatino, Georgia, "Liberation Serif", serif;
  --font-size: 15px;
  --radius: 10px;
  --ink: #2a1a22;
  --paper: #fbf1dc;
  --chalk: #fff0cf;
  --night: #1c1529;
  --gold: #ffcf56;
  /* Barnaby wears this color, and so does every arrow that he turns round. */
  --stumble: #ff6b3d;
}

/* Color blindness leaves little but lightness and blue against yellow, so these differ in those.
   test/partners.mjs measures them. */
.couple-star { --dress: #1480fb }
.couple-heart { --dress: #ff95e7; --emblem: #9c0f4e }
.couple-sun { --dress: #ffd84a; --emblem: #8a4b00 }
.couple-leaf { --dress: #45b84f; --emblem: #0b3d17 }
.couple-moon { --dress: #9764bc }
.couple-drop { --dress: #a4ffeb; --emblem: #0b5c66 }

h1, h2, h3 { font-family: var(--font-heading) }

.page { background: var(--night) }
.masthead { color: var(--chalk) }
.masthead h1 { margin: 0 auto 0 0; font-size: 1.7rem; font-style: italic; white-space: nowrap }
.masthead button { background: none; color: inherit }
.masthead button:hover { background: #ffffff22 }

dialog { background: var(--paper); color: var(--ink) }
dialog > header { display: flex; align-items: center; gap: 0.75rem }
dialog > header h2 { margin: 0 auto 0 0; font-size: 1.7rem }
dialog > header p { margin: 0 }

.dance-card {
  border-radius: 14px;
  outline: 1px solid #c9b58e;
  outline-offset: -7px;
  background: var(--paper);
  color: var(--ink);
}
:is(.tune, .from-here, .couples) > h3 { display: flex; justify-content: space-between; margin: 0 0 0.4rem; font: 400 0.95rem var(--font-sans) }
