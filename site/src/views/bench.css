.bench {
  --casing: #a9b7c4;
  display: block;
  width: 100%;
  border-radius: var(--radius);
  background: radial-gradient(circle, #28425a, var(--bench) 65%);
}

.idle { opacity: 0.45; }
.electrodes { fill: #8496a8; }
.arc { fill: #fff; filter: blur(1.5px) drop-shadow(0 0 6px #8fd0ff); }
.sleeve { fill: #ffffff55; stroke: #fff; stroke-width: 1.5; }
.bare { stroke: #fff; stroke-width: 2.5; }
.stop { fill: none; stroke: #ff5c5c; stroke-width: 7; }
.light { fill: #fff; stroke: #ff3b3b; stroke-width: 3; filter: drop-shadow(0 0 5px #ff3b3b); }
text { fill: #fff; font-size: 22px; font-weight: 700; text-anchor: middle; }

@media (prefers-reduced-motion: no-preference) {
  .light { animation: pulse 0.7s 8 alternate; }
}

@keyframes pulse { to { fill: #ff3b3b; } }
