.editor {
  width: min(max(53rem, 100dvh + 10rem), 72rem, 100vw - 1rem);
  max-width: none;
  max-height: calc(100dvh - 1rem);
  padding: 1rem 1.25rem;
}

header, footer { display: flex; flex-wrap: wrap; align-items: center; gap: 0.5rem; margin: 0; }
h2 { flex: auto; margin: 0; font: 600 1.5rem var(--font-heading); }
.name { display: flex; align-items: center; gap: 0.6rem; }
.body { display: grid; grid-template-columns: minmax(0, 1fr) 23rem; gap: 1.5rem; margin: 0.6rem 0; }
.details { display: grid; grid-template: minmax(0, 1fr) auto / minmax(0, 1fr); gap: 1rem; }
fieldset { display: grid; grid-template-columns: 1fr 1fr; gap: 0.4rem; }
legend { margin-bottom: 0.4rem; }
.problem { flex: 1 1 14rem; margin: 0; font-weight: 500; }

@media (width < 52rem) {
  .body { grid-template-columns: minmax(0, 1fr); }
}
