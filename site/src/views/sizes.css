.sizes {
  grid-area: sizes;
  display: grid;
  gap: 0.6rem;
  padding: 1rem 1.1rem;
  border-bottom: 1px solid var(--border);
}

dl { display: grid; grid-template-columns: 1fr 1fr; gap: 0.75rem; margin: 0; }
dl > div { padding-top: 0.35rem; border-top: 3px solid var(--success-mark); }
dl > .guessed { border-top: 3px dashed var(--warning-mark); }
dt, p { margin: 0; font-size: 0.8rem; color: var(--muted-foreground); }
dd { margin: 0; font: 600 1.3rem/1.25 var(--font-heading); font-variant-numeric: lining-nums; }
