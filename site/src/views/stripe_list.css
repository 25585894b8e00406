.stripes {
  display: grid;
  grid-template: auto auto minmax(13rem, 1fr) 2rem / minmax(0, 1fr);
  gap: 0.5rem;
}

.dyes { display: grid; grid-template-columns: repeat(12, minmax(0, 1fr)); gap: 3px; }
.dyes button { min-width: 0; height: 2.2rem; padding: 0; }
.dyes button:hover { translate: 0 -2px; }
.dyes button, .swatch { border-radius: 4px; box-shadow: inset 0 0 0 1px #8885; }

/* The list scrolls in the room that the sheet beside it leaves. */
.rows {
  contain: size;
  overflow-y: auto;
  padding: 0.4rem;
  border: 1px solid var(--border);
  border-radius: var(--radius);
}

.rows :global(ul) { gap: 0; }
.rows :global(li) { padding: 2px 0; border: 0; box-shadow: none; }

.stripe {
  flex: 1;
  display: grid;
  grid-template-columns: 1.4rem minmax(0, 1fr) 4rem auto auto;
  align-items: center;
  gap: 0.4rem;
}

.stripe :is(input, select) { width: 100%; min-width: 0; }
.swatch { height: 1.6rem; }
.total { flex: auto; font-variant-numeric: tabular-nums; }
