ol { display: grid; grid-template-columns: repeat(5, 1fr); margin: 0; padding: 0; list-style: none }
li { position: relative; margin: 0 }
li svg { display: block; width: 100%; height: 2.8rem; overflow: visible }
.lines { fill: none; stroke: #a8936c; stroke-width: 0.8 }
.notes { fill: var(--ink); stroke: var(--ink); transition: opacity 0.3s }
.beam { stroke-width: 3 }
.played .notes { opacity: 0.15 }

.called {
  position: absolute;
  inset: 0.5rem 0 0;
  display: grid;
  place-items: center;
  width: min(1.75rem, 100%);
  height: 1.75rem;
  margin: auto;
  border-radius: 50%;
  background: var(--primary);
  color: #fff;
  font: 700 1.1rem var(--font-heading);
}

.par { display: flex; align-items: center; gap: 0.4rem; margin: 0.2rem 0 0; color: #6d5a3c; font-size: 0.85rem }
