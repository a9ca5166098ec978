.workbench { display: grid; grid-template-columns: minmax(0, 1fr); gap: 1rem; align-items: start; }

@media (min-width: 56rem) {
  .workbench { grid-template-columns: minmax(0, 1fr) 22rem; }
}

.finished { align-items: center; justify-items: center; padding-block: 4rem; text-align: center; }
.finished > :global(svg) { width: 4rem; height: 4rem; color: var(--warn); }
.clean > :global(svg) { color: var(--good); }
h2 { font-size: 1.6rem; }
h2, p { margin: 0; }
.finished button { margin-inline: auto; }
