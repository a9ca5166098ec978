h3, p { margin: 0; }
h3 { font-size: 1.15rem; }
.opening { display: grid; gap: 0.85rem; }
.afterward { padding-top: 0.85rem; border-top: 1px solid var(--border); color: var(--muted-foreground); }
