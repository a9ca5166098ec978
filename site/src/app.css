.page {
  display: grid;
  grid-template-columns: minmax(0, 1fr);
  gap: 0.75rem;
  max-width: 74rem;
  margin-inline: auto;
  padding: 0.75rem clamp(0.5rem, 2vw, 1.5rem) 3rem;
}

.top { display: flex; gap: 0.6rem; align-items: center; }
hgroup { flex: 1; min-width: 0; }
hgroup p { margin: 0; font-size: 0.8rem; }
h1 { margin: 0; font-size: clamp(1rem, 3vw, 1.25rem); line-height: 1.2; overflow-wrap: anywhere; }

nav :global([role=tab]) { min-height: 2.75rem; font-size: 1rem; }
.screen { padding: 0; margin: 0; }

@media print {
  .page { display: block; padding: 0; }
  .top :global(button), nav { display: none; }
}
