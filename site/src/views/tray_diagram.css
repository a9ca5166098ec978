.tray-diagram { display: block; width: 100%; background: var(--card); }
text { fill: var(--foreground); font-size: 13px; }
.right text, .slot { text-anchor: end; }
.slot, .route { fill: var(--muted-foreground); font-size: 12px; }

.tube rect { fill: var(--ink); stroke: var(--casing); }
.tube text { fill: var(--on-ink); font-size: 12px; text-anchor: middle; }
.cable { font-weight: 700; }

.sleeve rect { fill: var(--card); stroke: var(--tone); stroke-width: 1.5; stroke-dasharray: 4 3; }
.sleeve text { fill: var(--tone); text-anchor: middle; }
.joined rect { fill: color-mix(in srgb, var(--tone) 10%, var(--card)); stroke-dasharray: none; }
.joined text { font-weight: 700; }

.existing rect { fill: var(--muted); stroke-width: 3; stroke-dasharray: none; }

.given-up path { stroke: var(--warn); stroke-width: 2.5; }
.given-up text { fill: var(--warn); font-weight: 700; }

/* This leaves room for the zoom buttons. */
@media screen {
  .tray-diagram { padding-bottom: 3rem; }
}
