dialog.chooser { width: min(58rem, 100vw - 1.5rem); max-width: none }
/* On a phone the Program opens scrolled to a late dance, so the switch stays at the top. */
.brisk { position: sticky; top: calc(-6 * var(--spacing)); z-index: 1; margin-block: -0.6rem 0; padding-block: 0.6rem; background: var(--paper) }
.brisk label { width: fit-content }
.venues { display: grid; grid-template-columns: repeat(auto-fill, minmax(15.5rem, 1fr)); gap: 1.1rem 1.5rem }
h3 { display: flex; align-items: center; gap: 0.5rem; margin: 0 0 0.3rem; border-bottom: 1px solid #c9b58e; font-size: 1.15rem }
h3 svg { width: 3rem; height: 2.6rem }
circle { fill: #a8322d18; stroke: #a8322d; stroke-width: 20 }
a { display: flex; align-items: center; gap: 0.5rem; padding: 0.45rem 0.5rem; border-radius: 8px; color: inherit; text-decoration: none; scroll-margin-top: 3rem }
a:hover { background: #f2e3c3 }
a[aria-current] { background: #ffe08a; font-weight: 700 }
.place { width: 1.2rem; color: #75603f; text-align: right }
.title { flex: 1 }
footer { display: flex; flex-wrap: wrap; align-items: center; justify-content: flex-end; gap: 0.5rem 1rem }
footer p { margin: 0 }
