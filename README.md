# Fiber Splicing Guide

A splice-by-splice guide to an opened fiber joint. It names each strand by its tube color and strand color, and keeps you off the ones that carry customers. It's a web page with no server, and after one visit it opens without a signal. It's written in Stet, whose pages are experimental.

    stet run --watch    # serves the page, and needs Node 22.15 or later
    stet test           # with --scripts, it also prints to PDF
    stet prove
    stet release        # writes the site to site/dist

## Using it

The page opens on an example. Record 0.03 dB, and then 0.3 dB three times, to see a pass, a redo and a move to a spare. Then press **Start your own joint**.

1. **Cables.** Enter each cable's size and color order, and press the strands that are live.
2. **Plan.** Add the routes with their allowances, and then the splices, a run at a time. **Add existing splices** enters those that the joint already holds. **Change route** gives the selected splices another route.
3. **Splice.** Join the two strands that are shown, and type the loss. If a strand snaps, or turns out to be lit, press **It broke** or **It's live**. On a lit ring, test both for light first, and press **Both are dark**. A splice that says **Open first** leads you through opening the existing one that has its strand.
4. **Diagram.** Print the joint as it was built, with every move to a spare, or download it as CSV. A narrow screen shows each tray as rows, and prints the same drawing as a wide one. A tray of over 14 rows is printed in pieces that each fit on A4, with the tray's number and their own cables and tubes.

**Find** turns a number into each cable's colors, or the colors in your hand into a number.

**Check the presets against the cable's data sheet.** The four color standards were written from memory, and past the twelfth color they all repeat with a ring. Any other order can be dragged in, and **Show all 24 colors** adds the ringed ones to a short order.

## How it decides

- **An allowance covers this joint alone.** Parallel strands each have all of it. On a route that's marked *in series*, the same light crosses every splice, so their losses add up.
- **A route is threatened** when the measured losses, plus a reserve for each splice that's still to make, are over its allowance. The reserve is the usual loss (0.05 dB), or an equal share of the allowance if that's less.
- **A strand is too short** when one more try (4 cm) would leave less than the least length (60 cm). **Joint settings** changes these figures and the usual loss.
- **A lit ring is tested for light before each try.** A series is *lit* if any strand of its splices is marked live. The page names one, and offers no cut until you press **Both are dark**. That counts for one try of that splice, in that tab. It lapses when the guide shows another slot, and 30 minutes after it's pressed, even if the phone slept meanwhile. It also lapses on a reload, on any change to the joint, if the phone's clock is set back, and when another tab saves anything, even its place in the trays. The page then asks again by itself. Looking at another screen doesn't end it. Correcting a reading or reporting a break needs no test, and parallel routes and dark rings ask nothing.
- **A splice that's made after that test is *provisional*,** and out of service, while its route is threatened, its loss is over the reserve and it isn't kept. Meanwhile redos are called as on a dark route. Once that's no longer so, or a further strand of its route is marked live, it's in service, and stays so. A joint that was saved before this rule has no provisional splices.
- **An edit that would end service is refused.** That's making a series parallel, removing the splice that has its only live strand, or changing splices' route, if a splice would then leave service. A provisional splice stops none of them. Once its route is parallel it's no longer provisional, so it's in service if the route goes back into series.
- **Moving a series off a live strand marks its joined splices' strands live,** since the light may have come through them. Those splices get no redo, even if they were provisional. If it didn't come through them, mark them dark.
- **A move's record follows a corrected color order.** It keeps the strands' numbers, so if a strand was given up uncut and isn't marked live, the diagram gives it the corrected colors.
- **The browser's own copy skips the checks that a file gets,** since failing one would cost you the joint in hand.
- **A saved joint that can't be read is kept until you discard it.** The page opens the example in its place. Every screen has a notice for each such text, which downloads it exactly as it was.

## Existing splices

- **A run fills consecutive slots,** going on into the next tray, and has no route or loss. Its strands may be live or short. It's refused whole if a slot doesn't exist or holds a begun or existing splice, or if a strand doesn't exist, has been cut or has broken, or would be in two existing splices or on both sides of one.
- **A planned splice that isn't begun gives way.** In slot order, each goes to the first free slot from its own tray on, and the run is refused if there's none. It stays there if the existing splice is later removed or opened.
- **New splices pass over its slot, and its strands are never spares.** It counts toward no progress, loss or allowance.
- **Its strands are live or dark together.** Marking either live marks both, as does entering it with one that's live, and it's then in service. Marking either dark asks about both.
- **A splice can be planned on a dark strand of one,** in either order. It's then **Open first**, and takes no try. If it has a live or short strand, that's moved to a spare before any opening is offered. A strand that's still in an existing splice can't be reported broken.
- **It's opened only for a splice that waits, after a test for light.** The From strand's comes first. The answer counts for that opening alone, and lapses as on a lit ring. Opening frees the slot and both strands, which lose no length but count as cut.
- **It can be removed,** unless it's in service or has been opened. An opened one leaves the trays and the plan. The diagram lists it, and its row comes last in the CSV.
- **No edit may lose its strands or its slot,** even once it's been opened. While it's dark and unopened it follows a corrected color order, as a planned splice does.

## Changing a splice's route

- **It cuts nothing.** Each splice keeps its slot, strands, lengths and readings, and from then on counts toward its new route alone. One that's already on that route is left alone, and a route that's left empty stays.
- **A begun splice's history gets a line,** with both routes' names as they were then. It's neither a redo nor a move to a spare, and a kept splice is judged afresh. A splice that isn't begun gets no line, and can still be removed.
- **All of the selected splices are changed, or none.** It's refused if one is an existing splice. If another tab has changed one of them while the form was open, saving says so, and the form shows their present routes.
- **It's refused if any splice would leave service,** selected or not. So a splice that's in service only through its ring can go only to a ring that's then lit, and a ring can't lose its last live strand while such a splice stays behind. A whole lit ring can go to another series at once.
- **A joined splice that goes to a lit ring is in service at once,** and gets no redo. So are a dark ring's joined splices, when it's given a splice that has a live strand. If that was a slip, Undo takes it back, and asks first.
- **It marks no strand, and makes no splice provisional.** One that's provisional stays so, whether it's moved or not, if it's still in series, its route is threatened and its loss is over the reserve.

## Limits

These are meant, so take care with them. Undo takes back a slip, but only until the page is reloaded.

- **A provisional splice doesn't go into service when Change route gives its route a strand that's already marked live.** Only a new mark does that. The splice keeps its redo, which waits for a fresh test for light.
- **Change route doesn't ask before it puts a splice in service.** A joined splice that goes to a lit ring loses its redo, and changing it back is refused until the ring's strands are marked dark.
- **A splice that leaves a lit ring is no longer tested for light.** Nor is one whose ring is made parallel, or loses its last live strand. Nothing asks first, though the glass may still be on the lit ring.
- **A mistyped reading on a lit ring gets no redo.** If 0.03 puts a splice in service, correcting it to 0.3 leaves it in service, over its allowance.
- **A break's length can't be corrected upward.** If 9 cm was typed for 90, the form then takes no more than 9, and the strand has to be given up.
- **A wrong color order can't be corrected once that would recolor a cut strand.** The splice can't be removed either, so the joint has to be entered afresh. Check the order before the first splice.

## The rules, and what's proved

A splice is *in service* if it's joined, and either one of its strands is live, or it's on a lit ring and isn't provisional. An existing splice is in service if its strands are live. A *try* is one attempt at a splice, which cuts both ends back.

What follows each bold rule is proved, unless it's called tested or checked. These limits apply to all of them:

- **The page knows that a strand is live only once you've marked it.**
- **What the page shows is only tested.** That includes the colors on the screen, the diagram, the CSV, and counts such as "4 of 10 spliced". So is that a form passes on what you entered.
- **Undo, Restore and opening another joint are outside the proofs,** since they replace the whole joint. That they ask first is only tested. Restore brings an opening back without a new test for light.
- **The test for light is partly proved.** The page counts a splice as tested only if its check finds **Both are dark** for that very splice. That check, that the answer lapses, and that no cut is shown without an answer are only tested. Its 30 minutes go by the phone's clock, which the page reads each second, on waking, and as a try or an opening is recorded.
- **That valid input is accepted is only tested** for a whole run, a break, a file, and an edit of a cable or the settings.

### Strands

- **No strand end belongs to more than one splice.** No strand is in two of today's splices, or in two existing ones, opened or not. A planned splice may wait for a strand of an existing one, but isn't joined until that's been opened. No slot holds two splices. All of this is also checked whenever a saved joint is read.
- **Numbers and color pairs convert back and forth exactly.** Strands are counted and listed tube by tube, and each number in a cable has a pair. Either comes back as itself, even by way of a cable with other tubes.
- **A live strand is never offered for cutting.** A try is accepted exactly when both strands are dark and long enough, the splice isn't in service or waiting for an existing one and, on a lit ring, it's been tested for light. A splice that's in service, or has a live or short strand, is never To splice or Redo.
- **What's live stays protected.** Until you mark a strand dark, live marks stay, and a splice in service stays in service between the same strands. None of those strands is cut or changes its colors. Marking a strand dark takes a yes, though the question's words are only tested. The list behind the diagram's live strands has exactly those that are marked or in service.
- **A live strand is never a spare.** The spares are exactly the same cable's strands that are dark, long enough and in no planned or existing splice. A move takes only one of those.
- **A run plans just what you asked for, or nothing.** It takes free slots, and strands that are spares, or would be but for an existing splice. A single valid splice is refused only if the trays are full.
- **A short strand is moved, and the move is recorded.** A try takes the set length off its own two ends alone, and leaves at least the least length. A move to a spare is accepted exactly when the strand is live or too short, and its splice isn't in service. It logs both strands and the reason, keeps the other end, and leaves the splice unjoined. That a strand starts with its cable's slack is only tested.
- **A history is never altered or lost.** A splice that's begun can't be removed, and changes only as its history grows. Nothing but a try or a break alters the cuts or the colors of a strand that's been cut.

### Losses and redos

- **A splice counts toward its present route's allowance, and no other.** A series adds up just the splices that are on it now, with the reserve that "How it decides" gives. The figure in "Up to 0.15 dB passes" is exactly the highest try that leaves the route unthreatened.
- **A threat gets a redo.** A redo is called only on a threatened route, for its worst splice that's over the reserve and neither kept nor in service. If there's such a splice, one is always called. Only **Keep it anyway** makes a splice kept.
- **A lit ring isn't cut without a fresh test.** The strand that the page names as the reason is live, and on that route. This goes by the routes as they are now. So no test is asked for once a splice goes to a parallel route, or its ring is made parallel or loses its last live strand.
- **A bad try on a lit ring gets a redo.** A try that's over the reserve and threatens its route always leaves a redo called on that route. Only a tested try makes a splice provisional, and it stays so exactly as long as "How it decides" says. A splice that's in service gets no redo, even if its reading is corrected to a bad one, or it was bad when Change route put it on the ring.
- **The guide leads through all the work.** Each status is given just when it applies. For example, "No spare left" means that a splice has to be made or redone, and no choice of spares allows that. The guide moves on to a redo first, and otherwise to the next splice in tray order that can be made, even if that's Open first. It ends exactly when there's neither. A route that's then over its allowance has a splice that's kept or in service. That it stays on a splice that you've chosen or begun is only tested.
- **Changing a route cuts nothing, and loses no reading or history.** Every strand keeps its length, and every splice its slot, strands, reading and history. No try or move is added. Just the given splices get the route, and each begun one whose route changes logs both names and is no longer kept. Each change is checked for a splice that would leave service. It's refused only for that, for a route that's gone, or for a slot that holds none of today's splices. A refusal changes nothing.

### Splices that were there already

- **An existing splice is never opened while it's live, or without a fresh test.** Until it's opened, its strands are uncut, and live or dark together. An opening is accepted exactly when it's been tested, and a splice with two dark, long enough strands waits for it. Opening frees its strands and its slot, and takes no length.
- **An existing splice stays on the record.** Only opening or removing it takes it from its slot or its strands. It can be removed exactly when it's unopened and out of service. The list of opened ones only grows, and only by an opening.
- **A run of them enters just what you asked for, or nothing.** It takes consecutive slots that held no begun or existing splice, and marks only strands that are joined to live ones. Only the planned splices in those slots give way, and none is lost or altered. Each goes to its own tray or a later one, and passes no free slot. That they do so in slot order is only tested.

### Saved work

- **A file is trusted no more than the forms.** Each one is checked as it's opened. One that passes has every slot within its tray and records only strands that exist, and every change keeps both true. It has no strand that's longer than a logged break left it, and no provisional splice whose reading, route or strands rule that out. It can't show that a test for light was really made. It's only tested that a file is refused for a misspelled, missing or repeated key, a blank or shared name, or a history that couldn't have led to its splice. An earlier version's file may lack `provisional`, and `existing` together with `opened`.
- **A file that you save opens again, or a notice says so.** Saving runs the same checks, which the browser's own copy doesn't get. That the page's files pass them is only tested.
- **A tab doesn't save over work that it hasn't shown.** This is only tested, for a change, a yes, a form that's been left open and a tab whose last save failed. The compiler checks just that one function asks all the questions, and that only three write to the browser's storage. They save the joint, remember the screen and discard an unreadable joint.
- **Work that the browser hasn't saved has its warning.** This is only tested, for each kind of change.
- **A removal or a break applies only to what you chose.** This is only tested, for Undo, Restore, giving way and each kind of change by another tab.
- **An unreadable joint isn't lost.** It takes a yes to discard one. That it's found, kept through later saves and downloaded exactly, and that a discard takes no other, are only tested.

### Tested, or tried by hand

The tests also cover Undo, two tabs at once and the largest joint, of 576 splices and as many existing ones. Opening offline was tried by hand in Chromium. The page hasn't been tried on a real phone, or at a real joint.

test/printout.mjs prints trays of 1 to 144 splices to PDF, on A4 either way up, and reads each sheet back. That's in Chromium alone, and no real printer has been tried.

### Where the claims are

Most are in site/src/rules. Those about asking first, answering and saving are in app.stet, job.stet and files.stet, and rest on Stet's experimental model of a page. They all cover only calls that return.

The page changes a joint through the methods of `Joint`, and the claims about every change cover each method, including any that's added later. They wouldn't cover a plain function in that module. The one about provisional splices needs a joint that keeps it already, and leaves out planning one splice by itself, which the compiler checks is done only as a step of a run.

## Other things that you'd notice

- Any strand can be marked live at any time, even one that the plan says to cut. Marking it dark asks first, and so does an Undo that would, or that would take a splice out of service.
- **Keep it anyway** overrules a call for a redo. A splice that goes live before its redo is left alone too. The diagram marks either if its route is over.
- The form for new splices says how many of them will wait for an opening. Choosing an existing splice in its tray shows its strands, with **It's live** for each, and never a cut.
- A tick on Plan is dropped when its splice leaves the slot or changes a strand, whether by giving way, Undo, Restore or another tab, and doesn't come back. Other ticks stay, unless another tab opens a joint.
- A splice can't be removed once it's begun, and a strand that's been cut has to keep its colors. A cable can't lose a strand that a splice's history names.
- An unmade splice that has no spare left is passed over, and reported at the end. One that needs a redo and has none comes back until you keep it.
- A cable has up to 24 tubes of up to 24 strands. No color may come twice in an order, so cables that are counted from a marker tube don't fit.
- A loss is from 0 to 99 dB, with up to three decimals, and a field that refuses one says so. A comma is always taken as the decimal point. Average an OTDR's two directions before you type it.
- One routine notice shows at a time. On a narrow screen it's a strip along the top. A refusal or a warning is never replaced by a later notice.
- The browser keeps one joint, and saves every change. The menu saves it to a file or opens another. Undo goes back 100 changes, until the page is reloaded, another joint is opened or another tab saves.
- For as long as the browser lacks the latest change, as when its storage is full, every screen has a warning under the tabs, which offers **Save to a file**. It can't be dismissed, and isn't printed. Work goes on meanwhile, and each change tries to save the whole joint again. If another tab changes the joint meanwhile, the two aren't merged. This tab keeps its own work, doesn't show the other's readings or live marks, and won't save over them. Its warning says so, and stays until you reload, so save to a file first.
- If another tab has changed the joint without this one hearing, or while a question was open, the page shows the newer joint and asks you to try again. If a form's own cable, route or settings have changed since it opened, saving changes nothing, says so, and puts the newer values in the form.
- An **It broke** form keeps its strand, even if another tab moves the guide on. If that tab has changed its splice, or opened a joint, the form says so and records nothing. Other changes don't stop it, even ones that this tab hadn't heard of.

## The code

site/src/rules has the rules, with no vars or views. job.stet has the saved state, answer.stet the latest **Both are dark**, views/ has the screens, and the page tests are beside app.stet.

It uses Stet's look, data table, sortable, zoomable, undo, uploads, icons, dialogs, toasts, tabs, menus and tooltips. Spares and colors are chosen from a plain select and not a combobox, since a phone's own picker needs no typing. Shortcuts and panes were left out, as the page is meant for a phone, and Enter already records a reading.
