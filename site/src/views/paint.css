.swatch {
  display: inline-block;
  flex: none;
  width: 0.9em;
  height: 0.9em;
  border: 1px solid var(--casing);
  border-radius: 50%;
  background: var(--ink);
  vertical-align: -0.1em;
  print-color-adjust: exact;
  forced-color-adjust: none;
}

.swatch.ringed {
  background: linear-gradient(90deg, var(--ink) 38%, var(--on-ink) 0 62%, var(--ink) 0);
}

.fiber { fill: none; }
.casing { stroke: var(--casing); }
.coat { stroke: var(--ink); }
.rings { stroke: var(--on-ink); stroke-dasharray: 3 12; }
