.totals { display: grid; grid-template-columns: repeat(auto-fit, minmax(8rem, 1fr)); gap: 1rem; margin: 0; }
dt { color: var(--muted-foreground); font-weight: 400; }
dd { margin: 0; font-size: 1.6rem; font-weight: 700; }
.columns { --gap: 1.25rem; }
ul { margin: 0; }

@media screen {
  .columns { --column-width: 20rem; }
  .drawing :global(.tray-rows ~ .tray-diagram), .piece { display: none; }
}

@media print {
  .diagram { display: block; }
  header, .tall { display: none; }
  .card { margin-top: 0.75rem; break-inside: avoid; }
  li { break-inside: avoid; }
  .drawing :global(button) { display: none; }

  /* Paper gets the whole tray, however far the screen is zoomed in. */
  .drawing :global(.zoomable-picture) { translate: none !important; scale: none !important; transition: none; }
}
