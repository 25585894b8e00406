.ghosts { fill: var(--offer); fill-opacity: 0.07; stroke: var(--offer); stroke-opacity: 0.75; }
.ghosts, .preview { pointer-events: none; }
.preview { filter: drop-shadow(0 0 1px var(--offer)); }

.marker { cursor: pointer; }
.marker circle { fill: var(--offer); stroke: #10201f; stroke-width: 0.25; }
.marker:hover circle { fill: white; }
.marker text { fill: #10201f; font-size: 2.4px; font-weight: 700; text-anchor: middle; }

/* A near position is a hollow square, so it can be told from an exact one without color. */
.marker rect { fill: #10201f; stroke: var(--offer); stroke-width: 0.3; }
.marker:hover rect { stroke: white; }
.marker.near text { fill: white; }

.unmarked { margin: 0; font-size: 0.8rem; color: var(--muted-foreground); }

.offers { display: grid; gap: 2px; margin: 0 -0.5rem; padding: 0; list-style: none; }
.offers li { margin: 0; }

.offers button {
  display: grid;
  grid-template-columns: auto minmax(0, 1fr) auto;
  align-items: center;
  gap: 0 0.6rem;
  width: 100%;
  padding: 0.35rem 0.5rem;
  border-radius: var(--radius);
  text-align: start;
}

.offers button:hover { background: var(--accent); }

.offers button[aria-pressed="true"] {
  background: var(--card);
  box-shadow: inset 0 0 0 2px var(--primary-text);
}

.offers strong { grid-column: 2 / 4; font-weight: 500; }
.offers small { color: var(--muted-foreground); }
.offers .difference { grid-column: 2 / 4; color: var(--foreground); }
.offers .fitting { color: var(--foreground); font-weight: 600; }

.numeral {
  grid-row: span 2;
  display: grid;
  place-items: center;
  min-width: 1.6rem;
  height: 1.6rem;
  border-radius: 1rem;
  background: var(--offer);
  color: #10201f;
  font-weight: 700;
}

.near .numeral {
  border-radius: 0;
  background: #10201f;
  box-shadow: inset 0 0 0 2px var(--offer);
  color: white;
}
