.stage {
  position: relative;
  display: grid;
  grid-template-columns: minmax(0, 1fr);
  min-height: 0;
  overflow: hidden;
  border-radius: 14px;
  background: radial-gradient(closest-side at 50% 54%, #ffd9a024, #0000 85%), radial-gradient(#0000 45%, #0d081699), var(--ground);
}

.backdrop {
  background: url(../scenery/bunting.svg) center / auto 100% repeat-x, var(--skyline) center / auto 100% repeat-x;
  box-shadow: 0 3px 14px #0009, inset 0 -3px #0005;
}
.backdrop svg { position: relative; top: 58%; left: 1.5%; display: block; height: 72%; overflow: visible }

.venue-yard {
  --skyline: url(../scenery/yard.svg);
  --ground: radial-gradient(#57506a 62%, #0000 68%) 0 0 / 46px 34px, radial-gradient(#534c65 62%, #0000 68%) 23px 17px / 46px 34px, #4c455d;
}
.venue-barn {
  --skyline: url(../scenery/barn.svg);
  --ground: repeating-linear-gradient(#5d4131 0 38px, #4b3328 38px 40px, #583d2e 40px 78px, #4b3328 78px 80px);
}
.venue-kitchen {
  --skyline: url(../scenery/kitchen.svg);
  --ground: repeating-conic-gradient(from 45deg, #4d4a52 0 25%, #57525a 0 50%) center / 96px 96px;
}
.venue-orchard {
  --skyline: url(../scenery/orchard.svg);
  --ground: radial-gradient(#5f8458 1.5px, #0000 2.5px) 0 0 / 67px 53px, radial-gradient(#4a7449 2px, #0000 3px) 20px 9px / 41px 71px, #35573c;
}
.venue-green {
  --skyline: url(../scenery/green.svg);
  --ground: repeating-linear-gradient(100deg, #2f5846 0 70px, #2b5241 70px 140px);
}
.venue-hall {
  --skyline: url(../scenery/hall.svg);
  --ground: repeating-conic-gradient(#5a3d36 0 25%, #533731 0 50%) center / 120px 120px;
}

.petals { position: absolute; inset: 0; pointer-events: none }
.petals i { position: absolute; top: -2rem; width: 0.9rem; height: 0.6rem; border-radius: 80% 0 }

@media (prefers-reduced-motion: no-preference) {
  .petals i { animation: fall 2s ease-in both }
  .playing :global(.bow) { animation: bowing 0.16s ease-in-out infinite alternate }
}
@keyframes fall { to { top: 105%; translate: 3rem; rotate: 1 1 1 900deg } }
@keyframes bowing { to { translate: 5px -11px } }
