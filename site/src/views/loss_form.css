form { display: grid; grid-template-columns: minmax(0, 1fr) auto; gap: 0.3rem 0.5rem; max-width: none; }
label, .problem { grid-column: 1 / -1; }
.problem { margin: 0; }
.input, button { min-height: 3.25rem; font-size: 1.15rem; }
input { font-size: 1.6rem; font-weight: 700; }
button { padding-inline: clamp(1rem, 5vw, 3rem); }
.input { padding-right: 0.9rem; }
