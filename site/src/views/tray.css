.tray {
  grid-area: tray;
  display: flex;
  gap: 0.2rem;
  margin: 0;
  padding: 0.5rem;
  overflow-x: auto;
  list-style: none;
  border-right: 1px solid var(--border);
}

.tray:not(:has(li)) { padding: 0; }
li { flex: none; margin: 0; }

button {
  display: grid;
  grid-template-columns: minmax(0, 1fr);
  justify-items: center;
  gap: 0.2rem;
  width: 6.6rem;
  padding: 0.3rem 0.25rem 0.45rem;
  border-radius: var(--radius);
  user-select: none;
}

button:hover { background: var(--accent); }

button[aria-pressed="true"] {
  background: var(--card);
  box-shadow: inset 0 0 0 2px var(--primary-text);
}

svg { width: 100%; height: 4rem; padding: 0.3rem; border-radius: 4px; background: #e9dfcb; }
.placed svg { opacity: 0.5; }

strong {
  max-width: 100%;
  overflow: hidden;
  font-size: 0.85rem;
  text-overflow: ellipsis;
  white-space: nowrap;
}

.badge.warning { outline: 1px dashed currentColor; outline-offset: -1px; }
.badge.waiting { padding-inline: 0; background: none; color: var(--muted-foreground); }
