# Fiber Splicing Guide

A splice-by-splice guide to an opened fiber joint. It names each strand by its tube color and strand color, and keeps you off the ones that carry customers. It's a web page with no server, and after one visit it opens without a signal. It's written in Stet, whose pages are experimental.

    stet run --watch    # serves the page, and needs Node 22.15 or later
    stet test
    stet prove
    stet release        # writes the site to site/dist

## Using it

The page opens on an example. Record 0.03 dB, and then 0.3 dB three times, to see a pass, a redo and a move to a spare. Then press **Start your own joint**.

1. **Cables.** Enter each cable's size and color order, and press the strands that are live.
2. **Plan.** Add the routes with their allowances, and then the splices, a run at a time.
3. **Splice.** Join the two strands that are shown, and type the loss. If a strand snaps, or turns out to be lit, press **It broke** or **It's live**.
4. **Diagram.** Print the joint as it was built, with every move to a spare, or download it as CSV.

**Find** turns a number into each cable's colors, or the colors in your hand into a number.

## Open questions about the brief

- **What does an allowance cover?** Here it's what a route may lose in this joint alone. Parallel strands each have all of it. On a route that's marked *in series*, the same light crosses every splice, so their losses add up.
- **When is it threatened?** When the measured losses, plus a reserve for each splice that's still to make, are over it. The reserve is the usual loss (0.05 dB), or an equal share of the allowance if that's less.
- **When is a strand too short?** When one more try (4 cm) would leave less than the least length (60 cm). These figures and the usual loss are guesses, which **Joint settings** changes.
- **Are the presets right?** The four color standards were written from memory, and past the twelfth color they all repeat with a ring. Check them against the cable's data sheet. Any order can be dragged in.

## The rules, and what's proved

The claims are in site/src/rules. They cover calls that return, and the page knows that a strand is live only if someone has marked it.

- **No strand end belongs to more than one splice.** That's proved of every change to a joint, and checked whenever a saved one is read.
- **A live strand is never offered for cutting.** It's proved that a splice with a live end is never one to make or to redo, and that no try, break or move shortens a live strand or undoes its splice. Nor can a joined splice be redone while any strand in series with it is live. Editing a cable can't change a live strand's colors.
- **A live strand is never a spare.** It's proved that the spares are exactly the same cable's strands that are dark, in no splice and long enough, and that a plan or a move takes only such a strand. That a valid plan, try or move is accepted is only tested.
- **Numbers and color pairs convert back and forth exactly.** It's proved that strands are counted tube by tube, that each number in a cable has a pair, and that either comes back as itself, even by way of a cable with other tubes.
- **A threat gets a redo.** It's proved that a redo is called only on a threatened route, for its worst splice that's neither kept nor in service, and that one is always called unless the route has a splice that's kept or in service. Adding up the losses, and choosing which splice is shown next, are only tested.
- **A short strand is moved, and the move is recorded.** It's proved that a try takes the set length off both ends and leaves at least the least length, and that a move is logged with both strands. Drawing that log is only tested.

All that the page shows is only tested, as are Undo, files, two tabs at once and the largest joint, of 576 splices. Opening offline and the printed layout were tried by hand in Chromium. It hasn't been tried on a real phone, or at a real joint.

## Other things that you'd notice

- Any strand can be marked live at any time, even one that the plan says to cut. Marking it dark asks first, and so does an Undo that would.
- **Keep it anyway** overrules a call for a redo. A splice that goes live before its redo is left alone too. The diagram marks either if its route is over.
- A splice can't be removed once it's begun, and a strand that's been cut has to keep its colors.
- A splice that has no spare left is passed over, and reported at the end.
- A cable has up to 24 tubes of up to 24 strands. No color may come twice in an order, so cables that are counted from a marker tube don't fit.
- A loss is from 0 to 99 dB, with up to three decimals. Average an OTDR's two directions before you type it.
- The browser keeps one joint, and saves every change. The menu saves it to a file or opens another. Undo goes back 100 changes, until the page is reloaded, another joint is opened or another tab saves.

## The code

site/src/rules has the rules, with no vars or views. job.stet has the saved state, views/ has the screens, and the page tests are beside app.stet.

It uses Stet's look, data table, sortable, zoomable, undo, uploads, icons, dialogs, toasts, tabs, menus and tooltips. Spares and colors are chosen from a plain select and not a combobox, since a phone's own picker needs no typing. Shortcuts and panes were left out, as the page is meant for a phone, and Enter already records a reading.
