.lead { display: flex; align-items: center; }
.lead.right { flex-direction: row-reverse; }
.stub, .glass { border: 1px solid var(--casing); background: var(--ink); }
.stub { width: 1.4rem; height: 1.05rem; border-radius: 3px; }
.glass { flex: 1; height: 7px; border-inline: 0; }
.ringed { background: repeating-linear-gradient(90deg, var(--ink) 0 9px, var(--on-ink) 0 12px); }
