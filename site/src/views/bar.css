.bar {
  display: flex;
  flex-wrap: wrap;
  align-items: center;
  gap: 0.4rem 1rem;
  padding: 0.75rem 1.1rem 0.45rem;
  border-bottom: 1px solid var(--border);
  background: linear-gradient(
      90deg, #a3302c 28%, #d9a43b 0 34%, #2f4a78 0 53%, #e9dbbb 0 59%, #63412c 0 69%,
      #cf7f78 0 81%, #e9dbbb 0 84%, #5c7a4e 0 94%, #d9a43b 0
    ) 0 0 / 160px 5px repeat-x;
}

hgroup { flex: 1 1 17rem; display: grid; gap: 0; margin: 0; }

hgroup input {
  height: 1.9rem;
  min-height: 0;
  max-width: 24rem;
  margin-left: -0.3rem;
  padding: 0 0.25rem;
  background: none;
  box-shadow: none;
  font: 600 1.35rem var(--font-heading);
  text-overflow: ellipsis;
}

hgroup input:not(:hover, :focus) { border-color: transparent; }
.tools { display: flex; flex-wrap: wrap; align-items: center; gap: 0.35rem; }

@media print {
  .bar { display: none; }
}
