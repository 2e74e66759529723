.rules { display: grid; gap: 0.6rem; margin: 0; padding: 0; list-style: none }
.rules li { display: flex; align-items: center; gap: 0.6rem; margin: 0; font-size: 0.93rem; line-height: 1.35 }
.rules svg { flex: none; width: 3.9rem }

dialog.help { width: min(38rem, 100vw - 1.5rem); max-width: none }
.details { margin: 0.7rem 0 0; padding-left: 1.2rem; font-size: 0.93rem }
.help h3 { margin: 1.1rem 0 0.4rem }
.help p { margin: 0.5rem 0 0; font-size: 0.93rem }
.help :global(dl.shortcuts) { display: grid; grid-template-columns: 1fr 1fr; gap: 0 2rem; margin: 0 }
