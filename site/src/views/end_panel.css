.end-panel { display: grid; gap: 0.4rem; align-content: start; min-width: 0; }
h3, p { margin: 0; }
h3 { font-size: 1rem; overflow-wrap: anywhere; }

.tiles { display: flex; flex-wrap: wrap; gap: 0.4rem; }

.tile {
  flex: 1 1 8rem;
  padding: 0.55rem 0.7rem;
  border: 1px solid var(--casing);
  border-radius: var(--radius);
  background: var(--ink);
  color: var(--on-ink);
}

.tile strong { font-size: 1.35rem; }

.tile.ringed {
  padding-right: 1.4rem;
  background: linear-gradient(270deg, var(--ink) 0.6rem, var(--on-ink) 0 1rem, var(--ink) 0);
}

.reports { display: flex; flex-wrap: wrap; gap: 0.3rem; align-items: center; }
.length { flex: 1 0 5rem; }
.length:not(.danger) { color: var(--muted-foreground); }
.live-warning { display: flex; gap: 0.35rem; align-items: center; color: var(--bad); text-wrap: wrap; font-weight: 600; }

@media (max-width: 36rem) {
  .length { flex-basis: 100%; }
}
