@import "stet/look";

/* The page's own color is quiet, so that the strands' colors stand out. */
@palette { color: #1f5673; buttons: ink }

:root {
  --radius: 10px;
  --bench: #14212e;
  --casing: light-dark(#2a3540, #a9b7c4);
  --desk: light-dark(#eef1f4, #0b0f13);
  --good: light-dark(#15703a, #5fd68c);
  --warn: light-dark(#8f5300, #f5b74f);
  --bad: light-dark(#c01621, #ff8585);
}

@media screen {
  html, body { background: var(--desk); }
}

/* These are the colors of the glass, so they're the same in light and dark. */
.ink-blue, .ink-ringed_blue { --ink: #1f63e0; --on-ink: #fff; }
.ink-orange, .ink-ringed_orange { --ink: #ff8a1f; --on-ink: #111; }
.ink-green, .ink-ringed_green { --ink: #12853c; --on-ink: #fff; }
.ink-brown, .ink-ringed_brown { --ink: #80502b; --on-ink: #fff; }
.ink-slate, .ink-ringed_slate { --ink: #909aa5; --on-ink: #111; }
.ink-white, .ink-ringed_white { --ink: #fff; --on-ink: #111; }
.ink-red, .ink-ringed_red { --ink: #dc2029; --on-ink: #fff; }
.ink-black, .ink-ringed_black { --ink: #0c0c0e; --on-ink: #fff; }
.ink-yellow, .ink-ringed_yellow { --ink: #ffdf22; --on-ink: #111; }
.ink-violet, .ink-ringed_violet { --ink: #8a41d6; --on-ink: #fff; }
.ink-rose, .ink-ringed_rose { --ink: #ff9fc7; --on-ink: #111; }
.ink-aqua, .ink-ringed_aqua { --ink: #35d3dc; --on-ink: #111; }

.tone-plain { --tone: var(--muted-foreground); }
.tone-success { --tone: var(--good); }
.tone-warning { --tone: var(--warn); }
.tone-danger { --tone: var(--bad); }

/* A call for the technician to do something, in the color of its tone. */
.call {
  display: flex;
  flex-wrap: wrap;
  gap: 0.5rem 1rem;
  align-items: center;
  padding: 0.7rem 0.9rem;
  border: 1px solid var(--tone);
  border-radius: var(--radius);
  background: color-mix(in srgb, var(--tone) 9%, var(--card));
}

.call p { flex: 1 1 15rem; margin: 0; }
.call strong { color: var(--tone); }

/* An existing splice is square and double-edged, where today's are round. */
:root :is(.badge, .sleeve).existing {
  border: 3px double var(--tone);
  border-radius: 0;
  background: var(--muted);
  color: var(--tone);
  font-style: italic;
}

#splice { outline: none; }

.card h2, .card hgroup p, .lede { margin: 0; }
.lede { flex: 1 1 18rem; color: var(--muted-foreground); }

.fields { display: grid; grid-template-columns: repeat(auto-fit, minmax(8.5rem, 1fr)); gap: 0.75rem; align-items: start; }

.card > header, .card > footer { margin-block: 0; }
.lede ~ button:not(.primary) { border: 1px solid var(--border); background: var(--card); }

/* A routine notice has OK, so it needs no × as well. */
.toast[data-kind=info] button[aria-label=Dismiss] { display: none; }

/* In one column, the next button is near the foot of the screen. So a routine notice is a strip along
   the top, for which the page leaves room, as it does when it scrolls. */
@media screen and (width < 56rem) {
  html { scroll-padding-top: 1.5rem; }
  body { padding-top: 0.75rem; }

  .toast[data-kind=info] {
    position: fixed;
    inset: 0 0 auto;
    width: auto;
    max-width: none;
    min-height: 0;
    margin: 0;
    padding: 0 0.5rem;
    border: 0;
    border-radius: 0;
    background: var(--foreground);
    color: var(--card);
    font-size: 0.85rem;
    line-height: 1.5rem;
    pointer-events: none;
  }

  .toast[data-kind=info] :is(button, kbd) { display: none; }
}
