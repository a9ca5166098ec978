h2 { font-size: 1.35rem; }
.splice-card :global(.ends) { display: grid; grid-template-columns: 1fr 1fr; gap: clamp(0.75rem, 3vw, 2.5rem); }
.splice-card { --gap: 0.85rem; scroll-margin-top: 0.5rem; }
h2, p { margin: 0; }
.history { margin: 0; color: var(--muted-foreground); overflow-wrap: anywhere; }
hgroup { flex: 1; min-width: 0; overflow-wrap: anywhere; }
