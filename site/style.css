@import "stet/look";

@palette { color: #a8322d; gray: warm }

:root {
  --font-heading: "Iowan Old Style", "Palatino Linotype", Palatino, Georgia, "Liberation Serif", serif;
  --radius: 10px;
  --ink: #2a1a22;
  --paper: #fbf1dc;
  --chalk: #fff0cf;
  --night: #1c1529;
  --gold: #ffcf56;
  /* Barnaby wears this color, and so does every arrow that he turns round. */
  --stumble: #ff6b3d;
}

.couple-star { --dress: #3f8cff }
.couple-heart { --dress: #ff74b1 }
.couple-sun { --dress: #ffd84a; --emblem: #8a4b00 }
.couple-leaf { --dress: #45b84f }
.couple-moon { --dress: #a06cf0 }
.couple-drop { --dress: #7ee8e6; --emblem: #0b5c66 }


.page { background: var(--night); display: grid; grid-template-rows: auto minmax(0, 1fr); height: 100dvh; min-height: 600px }
.masthead { display: flex; align-items: center; gap: 0.5rem; padding: 0.6rem 1.25rem; color: var(--chalk) }
.masthead h1 { margin: 0 auto 0 0; font-size: 1.7rem; font-style: italic; white-space: nowrap }

main { display: grid; min-height: 0 }
.stage { display: grid; grid-template-rows: minmax(0, 1fr) auto; min-height: 0 }
