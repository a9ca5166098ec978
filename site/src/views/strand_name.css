.pair { display: inline-block; color: var(--muted-foreground); }
.pair > :global(span) { margin-inline: 0.2em 0.3em; }
