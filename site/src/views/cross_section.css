svg { display: block; width: 100%; max-width: 17rem; margin-inline: auto; }
.jacket { fill: var(--bench); stroke: #384858; stroke-width: 9; }
.filler { fill: #2a3a4a; }
.gel { fill: var(--bench); }
.dot { fill: var(--ink); stroke: #a9b7c4; stroke-width: 0.4; }
.faded { opacity: 0.3; }
.pointer { fill: none; stroke: #fff; stroke-width: 1.6; stroke-linecap: round; }
.rings { fill: none; stroke: var(--on-ink); stroke-dasharray: 1 3; }
