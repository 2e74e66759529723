ol { display: grid; grid-template-columns: repeat(5, 1fr); row-gap: 0.3rem; margin: 0; padding: 0; list-style: none }
li { position: relative; height: 2.9rem; margin: 0; border-right: 1px solid #8d7958 }
.called { position: absolute; inset: 0; display: grid; place-items: center; font: 700 1.4rem var(--font-heading) }
