.inspector {
  grid-area: inspector;
  display: grid;
  grid-template-columns: minmax(0, 1fr);
  grid-auto-rows: max-content;
  gap: 0.6rem;
  padding: 1rem 1.1rem;
  overflow-y: auto;
  outline: none;
}

header, h3 { display: flex; align-items: center; justify-content: space-between; gap: 0.5rem; }

h2 {
  margin: 0;
  font: 600 1.6rem var(--font-heading);
  overflow-wrap: anywhere;
  font-variant-numeric: lining-nums;
}

.facts { margin: -0.5rem 0 0; color: var(--muted-foreground); }

/* The offers stay under the pointer as this changes. */
.advice { display: grid; align-items: center; min-height: 3lh; margin: 0; }

.stripe-bar {
  display: flex;
  height: 1.25rem;
  overflow: hidden;
  border-radius: 3px;
  outline: 1px solid var(--border);
}

.ticks {
  display: flex;
  flex-flow: row wrap;
  gap: 0.4rem 1.2rem;
  margin-top: 0.5rem;
  overflow-wrap: anywhere;
}

.ticks legend { margin-bottom: 0.4rem; }
