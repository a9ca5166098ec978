/* The padding leaves room for the zoom buttons. */
.tray-rows { width: 100%; margin: 0; padding: 0 0 3.5rem; list-style: none; background: var(--card); font-size: 0.875rem; line-height: 1.3; overflow-wrap: anywhere; }
li { display: grid; gap: 0.25rem; margin: 0; padding-block: 0.6rem; border-top: 1px solid var(--border); }
p { margin: 0; }

.line { display: grid; grid-template-columns: 1fr auto 1fr; align-items: center; }
.sleeve { min-width: 6.6rem; padding: 0.15rem 0.6rem; border: 1.5px dashed var(--tone); border-radius: 1rem; color: var(--tone); text-align: center; }
.joined { border-style: solid; background: color-mix(in srgb, var(--tone) 10%, var(--card)); font-weight: 700; }

.ends { display: grid; grid-template-columns: 1fr 1fr; gap: 0.75rem; }
.strand { display: grid; align-content: start; }
.strand:last-child, .right { text-align: end; }
.given-up { color: var(--warn); font-weight: 600; }

@media print {
  .tray-rows { display: none; }
}
