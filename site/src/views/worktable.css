.worktable {
  grid-area: table;
  display: grid;
  grid-template: minmax(0, 1fr) auto / minmax(0, 1fr);
  min-height: 0;
  background: radial-gradient(ellipse at 40% 35%, #332e29, #1e1b19);
  color: #fbf3e0;
  user-select: none;
}

#table { display: block; width: 100%; height: 100%; }

.piece { cursor: grab; filter: drop-shadow(0 0.4px 0.6px #000a); transition: opacity 150ms; }
.piece.selected { filter: brightness(1.15) drop-shadow(0 0 1px #fff3cf); }
.piece.leaving { opacity: 0.25; }
.carried { opacity: 0.55; pointer-events: none; filter: drop-shadow(0 2px 2px #000); }

.legend {
  display: flex;
  flex-wrap: wrap;
  gap: 0.1rem 1.3rem;
  margin: 0;
  padding: 0.4rem 1.1rem;
  list-style: none;
  background: #0004;
  font-size: 0.8rem;
}

.legend li { display: flex; align-items: center; gap: 0.45rem; margin: 0; }
.legend li::before { content: ""; width: 20px; }
.firm::before { height: 11px; background: repeating-linear-gradient(90deg, #fbf3e0 0 2px, #0000 0 6px); }
.guess::before { border-top: 2px dashed #ffc65c; }
.edge::before { border-top: 4px solid; }
.legend .offered::before { width: 12px; height: 12px; border-radius: 50%; background: var(--offer); }
