.worktable {
  grid-area: table;
  position: relative;
  min-height: 0;
  background: radial-gradient(ellipse at 40% 35%, #332e29, #1e1b19);
  color: #fbf3e0;
  user-select: none;
}

/* The padding keeps the drawing clear of the key and the zoom buttons. */
#table { display: block; width: 100%; height: 100%; padding-bottom: 2.4rem; }
.worktable:has(.legend .near, .differ) #table { padding-bottom: 3.6rem; }

.piece { cursor: grab; filter: drop-shadow(0 0.4px 0.6px #000a); transition: opacity 150ms; }
.piece.selected { filter: brightness(1.15) drop-shadow(0 0 1px #fff3cf); }
.piece.leaving { opacity: 0.25; }
.carried { opacity: 0.55; pointer-events: none; filter: drop-shadow(0 2px 2px #000); }

.bare {
  position: absolute;
  inset: 42% 1rem auto;
  font: italic 1.4rem var(--font-heading);
  text-align: center;
  pointer-events: none;
}

.legend {
  position: absolute;
  inset: auto auto 0.5rem 0.5rem;
  max-width: calc(100% - 8.5rem);
  border-radius: var(--radius);
  pointer-events: none;
  display: flex;
  flex-wrap: wrap;
  gap: 0.1rem 1.3rem;
  margin: 0;
  padding: 0.4rem 0.7rem;
  list-style: none;
  background: #171412d9;
  font-size: 0.8rem;
}

.legend li { display: flex; align-items: center; gap: 0.45rem; margin: 0; }
.legend li::before { content: ""; width: 20px; }

.firm::before {
  height: 11px;
  background: repeating-linear-gradient(90deg, #fbf3e0 0 2px, #0000 0 6px);
}

.guess::before { border-top: 2px dashed #ffc65c; }
.edge::before { border-top: 4px solid; }

.legend .differ::before {
  width: 14px;
  height: 9px;
  background: currentColor;
  clip-path: polygon(0 0, 100% 0, 65% 100%, 35% 100%);
}

.legend .offered::before {
  width: 12px;
  height: 12px;
  border-radius: 50%;
  background: var(--offer);
}

.legend .near::before {
  box-sizing: border-box;
  width: 12px;
  height: 12px;
  border: 2px solid var(--offer);
}

@media (width < 52rem) {
  #table { padding-bottom: 3.2rem; }
  .worktable:has(.legend .near, .differ) #table { padding-bottom: 5.2rem; }
  .legend { gap: 0 0.6rem; padding: 0.2rem 0.5rem; font-size: 0.7rem; }
}
