aside { --gap: 0.6rem; }
progress { width: 100%; }
.tray { display: grid; padding: 0; }

.slot {
  display: grid;
  grid-template-columns: 1.6rem 1fr 6.6rem 1fr;
  gap: 0;
  align-items: center;
  min-height: 2.4rem;
  padding: 0 0.5rem;
  border-radius: 0.5rem;
}

.slot:hover { background: var(--muted); }
.slot[aria-current] { background: var(--muted); box-shadow: inset 0 0 0 2px var(--foreground); }
.position { color: var(--muted-foreground); font-variant-numeric: tabular-nums; }

.sleeve {
  padding-block: 0.1rem;
  border: 1.5px dashed var(--tone);
  border-radius: 1rem;
  color: var(--tone);
  font-size: 0.8rem;
  text-align: center;
}

.sleeve.joined {
  border-style: solid;
  background: color-mix(in srgb, var(--tone) 10%, var(--card));
  font-weight: 700;
}
