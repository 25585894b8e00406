.diagram {
  display: grid;
  grid-template-columns: minmax(0, 1fr);
  gap: 0.9rem;
  max-width: 66rem;
  margin: auto;
  padding: 1rem 1rem 3rem;
}

.diagram p { margin: 0; }
.diagram :global(#plan) { width: 100%; height: auto; background: white; }
.diagram :global(td:nth-last-child(-n + 4)) { white-space: normal; }

@media screen {
  .diagram :global(#plan) {
    max-height: max(30rem, 100dvh - 10rem);
    box-shadow: 0 1px 3px #0003, 0 8px 24px #0001;
  }
}

@media print {
  .diagram { display: block; padding: 0; }
  .diagram :global(#plan) { max-height: 95vh; }
  .diagram :global(:is(td, th)) { padding-inline: 0.3rem; font-size: 8pt; }
  header { display: none; }
}
