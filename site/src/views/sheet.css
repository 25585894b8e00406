.sheet {
  display: grid;
  grid-template-columns: minmax(0, 1fr);
  align-content: start;
  gap: 0.4rem;
  --gap: 0.25rem;
}

.hint { margin: 0; font-size: 0.82rem; color: var(--muted-foreground); }

.paper {
  position: relative;
  overflow: hidden;
  border-radius: var(--radius);
  background: #f3ecdc;
  outline: 1px solid var(--border);
}

.paper img {
  position: absolute;
  width: 100%;
  height: 100%;
  object-fit: contain;
  object-position: left top;
}

#sheet {
  position: relative;
  display: block;
  width: 100%;
  cursor: crosshair;
  touch-action: none;
  user-select: none;
}

.settings { --gap: 0.4rem 0.8rem; }
.settings label { display: flex; align-items: center; gap: 0.4rem; font-size: 0.82rem; }
.settings input { width: 4.4rem; }

.paper:has(:focus-visible) { outline: 2px solid var(--ring); }
.nib { fill: none; stroke: #a3302c; }

#sheet-keys {
  position: absolute;
  inset: auto 0 0;
  margin: 0;
  padding: 0.2rem 0.5rem;
  background: #f3ecdccc;
  color: #211e1b;
  font-size: 0.75rem;
  pointer-events: none;
}

.paper:not(:has(:focus-visible)) :is(.nib, #sheet-keys) { display: none; }
