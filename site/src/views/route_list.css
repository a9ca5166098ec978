.routes { margin: 0; padding: 0; list-style: none; }

.route {
  display: flex;
  flex-wrap: wrap;
  gap: 0.4rem 1rem;
  align-items: center;
  margin: 0;
  padding-block: 0.6rem;
  border-top: 1px solid var(--border);
  break-inside: avoid;
}

.route > div { flex: 1 1 8rem; overflow-wrap: anywhere; }
.route > .gauge { flex: 2 1 14rem; }
small { display: block; color: var(--muted-foreground); }
p { margin: 0 0 0.25rem; }
.buttons { display: flex; gap: 0.25rem; }
