.heading p { margin: 0; color: var(--primary-text); font-size: 0.78rem; font-weight: 700; letter-spacing: 0.07em; text-transform: uppercase }
.heading h2 { margin: 0; font-size: 1.9rem; line-height: 1.15 }

.from-here { flex: none; min-height: 3.3rem }
.from-here ul { display: flex; flex-wrap: wrap; gap: 0.25rem; margin: 0; padding: 0; list-style: none }
.from-here li { flex: 1; margin: 0; padding: 0.15rem; border: 1px solid #c9b58e; border-radius: 8px; background: #fffaf0; font-size: 0.82rem; text-align: center; white-space: nowrap }
.from-here .untried { border-style: dashed; background: none }
.from-here .won { border-color: #d9a520; background: #ffe9a8 }
.from-here .dead { background: #ffd9c9 }

.couples ul { display: grid; grid-template-columns: repeat(3, minmax(0, 1fr)); gap: 0.4rem; margin: 0; padding: 0; list-style: none }
.couples li { position: relative; margin: 0; padding: 0.35rem 0.1rem 0.2rem; border: 1px dashed #c9b58e; border-radius: 8px; font-size: 0.78rem; text-align: center }
.couples li.together { border: 1px solid #d9a520; background: #ffe9a8; font-weight: 700 }
.couples svg { display: block; max-width: 100%; height: 2.9rem; margin: auto }
.left, .right { transition: translate 0.4s }
.left { translate: -44px }
.right { translate: 44px }
.together .left { translate: -27px }
.together .right { translate: 27px }

.message { padding: 0.7rem 0.9rem; border-radius: var(--radius); background: #f2e3c3 }
.message .button { width: 100%; min-height: 2.6rem; margin-top: 0.6rem }
.message h3 { display: flex; align-items: center; justify-content: space-between; margin: 0 0 0.15rem; font-size: 1.3rem }
.message p { margin: 0; line-height: 1.4 }
.message.reunited { background: #ffe08a }
.message.out_of_tune { background: #ffd9c9 }

.controls { display: grid; grid-template-columns: repeat(3, 1fr); gap: 0.4rem }
.controls button { gap: 0.3rem; height: 2.3rem; min-height: 0; padding: 0; font-size: 0.85rem; border: 1px solid #c9b58e; background: #fffaf0 }
.controls button:hover:enabled { background: #fff }
