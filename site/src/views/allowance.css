.allowance { display: flex; flex-wrap: wrap; gap: 0.4rem 1rem; justify-content: space-between; }
p { margin: 0; }
.used { color: var(--muted-foreground); }
.target { font-weight: 600; }

.meter {
  position: relative;
  width: 100%;
  height: 0.6rem;
  background: var(--muted);
  color: var(--good);
  print-color-adjust: exact;
}

.threatened { color: var(--bad); }
.meter span { position: absolute; inset: 0 auto 0 0; }
.measured { background: currentColor; }
.forecast { background: currentColor; opacity: 0.2; }
.meter .limit { inset-block: -3px; border-right: 2px solid var(--foreground); }
