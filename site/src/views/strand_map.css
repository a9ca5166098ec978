.map { display: grid; gap: 0.6rem; }
.tube { display: flex; flex-wrap: wrap; gap: 0.4rem; align-items: center; }
.tube-name { display: flex; flex: 0 0 7.5rem; gap: 0.45rem; align-items: center; }
.strands { display: flex; flex: 1 1 18rem; flex-wrap: wrap; gap: 0.6rem; }

.strand {
  position: relative;
  display: grid;
  place-content: center;
  width: 2.6rem;
  height: 2.6rem;
  border: 1px solid var(--casing);
  border-radius: 50%;
  background: var(--ink);
  color: var(--on-ink);
  font-weight: 700;
}

.strand.ringed { box-shadow: inset 0 0 0 3px var(--ink), inset 0 0 0 5px var(--on-ink); }
.strand.marked::before { content: ""; position: absolute; inset: -5px; border: 2px solid var(--bad); border-radius: 50%; }

.mark {
  display: grid;
  place-content: center;
  width: 1.15rem;
  height: 1.15rem;
  border: 1px solid var(--casing);
  border-radius: 50%;
  background: var(--card);
  color: var(--foreground);
}

.mark :global(svg) { width: 0.75rem; height: 0.75rem; }
.mark.marked { border-color: #fff; background: #c01621; color: #fff; }
.strand .mark { position: absolute; top: -0.3rem; right: -0.3rem; }
.legend > span { display: flex; gap: 0.3rem; align-items: center; }
