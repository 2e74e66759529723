/* layouts.css gives a hint its place, and this keeps it in view as the page scrolls. */
.hint {
  position: sticky;
  inset-block: 0;
  z-index: 1;
  display: grid;
  place-items: center;
  height: var(--hint-height);
  margin: 0;
  padding: 0 0.5rem;
  font-size: 0.93rem;
  text-align: center;
}
.hint span { padding: 0.15rem 1rem; border-radius: 1rem; background: var(--gold); box-shadow: 0 1px 6px #000a; color: var(--ink); line-height: 1.25 }
