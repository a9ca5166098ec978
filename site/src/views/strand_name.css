.strand-name, .pair { display: inline-block; }
.pair { color: var(--muted-foreground); }
.color { white-space: nowrap; }
.color > :global(span) { margin-inline: 0.2em 0.3em; }
