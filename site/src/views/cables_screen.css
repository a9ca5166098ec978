hgroup { flex: 1; min-width: 9rem; overflow-wrap: anywhere; }
.marked { flex: 1 1 10rem; margin: 0; font-weight: 600; }
.by-number { display: grid; grid-template-columns: minmax(0, 10rem) auto auto; gap: 0.4rem; }
.by-number p { grid-column: 1 / -1; max-width: 22rem; margin: 0; }
.face { display: none; }

@media (min-width: 56rem) {
  .contents { display: grid; grid-template-columns: minmax(0, 1fr) 13rem; gap: 1rem; align-items: center; }
  .face { display: block; }
}
