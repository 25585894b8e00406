.sheet {
  display: grid;
  grid-template-columns: minmax(0, 1fr);
  align-content: start;
  gap: 0.4rem;
  --gap: 0.25rem;
}

.hint { margin: 0; font-size: 0.82rem; color: var(--muted-foreground); }

.paper {
  position: relative;
  overflow: hidden;
  border-radius: var(--radius);
  background: #f3ecdc;
  outline: 1px solid var(--border);
}

.paper img {
  position: absolute;
  width: 100%;
  height: 100%;
  object-fit: contain;
  object-position: left top;
}

#sheet {
  position: relative;
  display: block;
  width: 100%;
  cursor: crosshair;
  touch-action: none;
  user-select: none;
}

.settings { --gap: 0.4rem 0.8rem; }
.settings label { display: flex; align-items: center; gap: 0.4rem; font-size: 0.82rem; }
.settings input { width: 4.4rem; }
