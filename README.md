# Fiber Splicing Guide

This page is for a technician who has to join the glass strands of fiber cables. It leads you through them one pair at a time, names each by its colors, and keeps you off the ones that carry customers. It needs no server, and after one visit it opens without a signal.

A *joint* is where cables meet. Each cable holds colored *tubes* of colored glass *strands*. A strand is *live* if it carries customers' light, and *dark* if it doesn't. A *splice* joins two strands, and lies in a numbered *slot* of a *tray*. Each splice loses a little light, and belongs to a *route*, whose *allowance* says how much it may lose. If a splice loses too much, the page calls for a *redo*. If a strand can't be used, the page moves its splice to an unused one, which is called a *spare*.

## Starting it

The page is written in Stet, whose pages are experimental. You also need Node 22.15 or later. Run this in the project's folder, and open the address that it prints.

    stet run --watch

### An example

The page opens on a practice joint, at "Tray 1, slot 5". It shows that Nakuru feeder #9, the yellow strand in the blue tube, is to be joined to Njoro trunk #9, the red strand in the green tube. It says "Up to 0.15 dB passes".

1. Type 0.03 under **Measured loss**, and press **Record**. The page goes on to "Tray 1, slot 6", where Nakuru feeder #10 has "72 cm left".
2. Type 0.3, and press **Record**. The page says "This splice needs a redo.", and that strand has "68 cm left".
3. Type 0.3 under **Loss after the redo**, and press **Record**. The page calls for another redo, with "64 cm left".
4. Type 0.3, and press **Record** once more. The page says "Nakuru feeder #10 is too short. Another try needs 64 cm."
5. Press **Move to #19**. The page now shows Nakuru feeder #19, the red strand in the orange tube.
6. Type 0.04, and press **Record**. The page goes on to "Tray 1, slot 7", and says "6 of 18 splices finished".
7. Press **Diagram**. Under "Moved to spares", it says "In tray 1, slot 6, Nakuru feeder #10 (blue tube, violet strand) was too short, and was replaced by Nakuru feeder #19 (orange tube, red strand)."

### Your own joint

Press **Start your own joint**, and **Close it** if you're asked. Then go through the screens in order.

1. On **Cables**, enter each cable's size and color order, and press each live strand to mark it. Check the order against the cable's data sheet, since the four preset standards were written from memory.
2. On **Plan**, add the routes with their allowances, and then the splices. **Add existing splices** enters those that the joint already holds.
3. On **Splice**, join the two strands that are shown, and type the loss. If a strand snaps, or turns out to have light, press **It broke** or **It's live**. If you're asked to test the strands for light and find none, press **Both are dark**.
4. On **Diagram**, print the joint as it was built, with every move to a spare, or download it as CSV.

**Find** turns a number into each cable's colors, or the colors in your hand into a number.

## What's proved, and what's only tested

These are the main rules that Stet proves:

- No strand end is joined in more than one splice.
- A strand that's marked live is never accepted for cutting, and is never a spare.
- Strand numbers and color pairs convert back and forth exactly, even between cables with different tubes.
- A redo is called only when a route's allowance is at risk, and a move to a spare is always recorded.
- A splice's history is never altered or lost.

Each rule below is marked *(proved)* if it's proved, apart from anything that its own lines call tested or checked. The rest rely on tests, and these things are outside every proof:

- **The page knows that a strand is live only once you've marked it.**
- **What the page shows is only tested.** That includes the colors on the screen, the diagram, the CSV, and counts such as "4 of 10 spliced". So is that a form passes on what you entered.
- **Undo, Restore and opening another joint are only tested,** since they replace the whole joint. Restore takes back an Undo.
- **That valid input is accepted is only tested** for several splices at once, a break, a file, and an edit of a cable or the settings.

The tests also cover the example above, two tabs at once, and the largest joint, of 576 splices and as many existing ones. They print trays of 1 to 144 splices to PDF in Chromium, on A4 either way up, and read each sheet back. Opening offline was tried by hand in Chromium. The page hasn't been tried on a real phone or printer, or at a real joint.

## The rules

An *existing* splice is one that the joint held before today's work. To *open* it is to cut it out, and a planned splice that needs one of its strands *waits* for that. Unless a rule says so, "splice" means one of today's.

A *try* is one attempt at a splice, which cuts both ends back. A splice is *joined* from a try until it breaks or moves to a spare. It's *begun* once it has anything in its history, and *kept* if you've overruled its redo with **Keep it anyway**. A *run* is a set of splices that are entered together, with their strand numbers counting up. The *guide* is the Splice screen.

### Cables and colors

- **Numbers and color pairs convert back and forth exactly** *(proved)*. Strands are counted and listed tube by tube, and each number in a cable has a pair. Either comes back as itself, even by way of a cable with other tubes.
- **A cable has up to 24 tubes of up to 24 strands.** No color may come twice in an order, so cables that are counted from a marker tube don't fit. Past the twelfth color, the presets all repeat with a ring. Any other order can be dragged in, and **Show all 24 colors** adds the ringed ones to a short order.
- **Nothing but a try or a break alters the cuts or the colors of a strand that's been cut** *(proved)*.
- **A dark, uncut strand follows a corrected color order,** since the page goes by its number. That's so in a planned splice, in an unopened existing one, and in the diagram's record of a move. A cable can't lose a strand that a splice's history names.

### Lengths and spares

- **A strand is *too short* when one more try would leave less than the least length.** It starts with the length that you entered as its cable's slack. A try takes 4 cm and the least length is 60 cm, unless you change them in **Joint settings**.
- **A try takes the set length off its own two ends alone** *(proved)*, and leaves at least the least length.
- **A live strand is never a spare** *(proved)*. The spares are exactly the same cable's strands that are dark, long enough and in no planned or existing splice.

### Planning

- **No strand end belongs to more than one splice** *(proved)*. No strand is in two of today's splices, or in two existing ones, opened or not. A splice that waits isn't joined meanwhile, and no slot holds two splices. All of this is also checked whenever a saved joint is read.
- **A run plans just what you asked for, or nothing** *(proved)*. It takes free slots, and strands that are spares, or would be but for an existing splice. A single valid splice is refused only if the trays are full.
- **A history is never altered or lost** *(proved)*. A splice that's begun can't be removed, and changes only as its history grows.
- **A tick on Plan selects a splice, and not its slot.** It's dropped when its splice leaves the slot or changes a strand, whether through an existing splice, Undo, Restore or another tab, and it doesn't come back. Other ticks stay, unless another tab opens a joint. So a removal applies only to what you chose.

### Routes and losses

- **A splice counts toward its present route's allowance, and no other** *(proved)*. An allowance covers this joint alone. On a *parallel* route, each splice has all of it. On a route that's in *series*, the same light crosses every splice, so their losses add up.
- **A route is *threatened* when its measured losses, plus a reserve for each splice that's still to make, are over its allowance** *(proved)*. The *reserve* is the usual loss, or an equal share of the allowance if that's less. The figure in "Up to 0.15 dB passes" is exactly the highest try that leaves the route unthreatened.
- **A loss is from 0 to 99 dB,** with up to three decimals, and a field that refuses one says so. A comma is always taken as the decimal point. Average an OTDR's two directions before you type it. The usual loss is 0.05 dB, unless you change it in **Joint settings**.

### Live strands and service

A *lit ring* is a series that has a strand marked live in any of its splices. That light may be in any of its other strands, so the page asks for a test for light before each try on one.

A splice is *in service* if cutting it could cut off a customer. That's when it's joined, and it either has a live strand or is on a lit ring. The one exception is a *provisional* splice, which was made on a lit ring and may still need a redo. An existing splice is in service if its strands are live.

- **Any strand can be marked live at any time,** even one that the plan says to cut. Marking either strand of an existing splice marks both, as does entering it with one that's live.
- **What's live stays protected** *(proved)*. Until you mark a strand dark, live marks stay, and a splice in service stays in service between the same strands. None of those strands is cut or changes its colors. An unopened existing splice's strands are live or dark together. The list behind the diagram's live strands has exactly those that are marked or in service.
- **It takes a yes to mark a strand dark** *(proved)*. The question's words are only tested, and it asks about both strands of an existing splice.
- **Undo and Restore ask first** if they would take away a live mark, or take a splice out of service.
- **Only a tested try on a lit ring makes a splice provisional** *(proved)*. It stays so exactly as long as its route is a threatened series, its loss is over the reserve, it isn't kept, and no further strand of its route is marked live. It then counts like any other joined splice, so on a lit ring it's in service, and stays so. That includes a ring that was made parallel and then put back in series.
- **An edit that would end service is refused,** for any splice, selected or not. The edits that could are making a series parallel, removing the splice that has its only live strand, and changing splices' route. So a splice that's in service only through its ring has to stay on a lit ring, which may be another one. A whole lit ring can go to another series at once. A provisional splice stops none of these edits.
- **A change of route can put splices in service at once.** That happens to a joined splice that goes to a lit ring, and to a series' joined splices when it's given a splice that has a live strand. A provisional splice stays so by the rule above, whether it's moved or not.
- **Moving a series off a live strand marks its joined splices' strands live,** since the light may have come through them. They're then in service, even if they were provisional. If the light didn't come through them, mark them dark.

### The test for light

- **A lit ring isn't cut without a test** *(proved)*. The strand that the page names as the reason is live, and on that route. This goes by the routes as they are now, so no other route asks for one. Correcting a reading or reporting a break needs no test.
- **An answer of Both are dark counts for one try or one opening,** of that splice, in that tab. The page offers no cut until it has one.
- **An answer lapses** when the guide shows another slot, and 30 minutes after it's pressed, even if the phone slept meanwhile. It also lapses on a reload, on any change to the joint, if the phone's clock is set back, and when another tab saves anything, even its place in the trays. The page then asks again by itself. Looking at another screen doesn't end it. The page reads the clock each second, on waking, and as a try or an opening is recorded.
- **A try or an opening counts as tested only if the page's check finds an answer for that very splice** *(proved)*. The check itself is only tested, and Restore brings an opening back without a new test.

### Tries, redos and moves

- **A live strand is never offered for cutting** *(proved)*. A try is accepted exactly when both strands are dark and long enough, the splice is neither in service nor waiting and, on a lit ring, it's been tested for light. A splice that's in service, or has a live or short strand, is never To splice or Redo.
- **A threat gets a redo** *(proved)*. A redo is called only on a threatened route, for its worst splice that's over the reserve and neither kept nor in service. If there's such a splice, one is always called. So a try that's over the reserve and threatens its route always leaves a redo called there, even on a lit ring. A splice in service gets none, however it came to be bad. Only **Keep it anyway** makes a splice kept.
- **A live or short strand is moved, and the move is recorded** *(proved)*. A move is accepted exactly when it's to a spare, the strand is live or too short, and its splice isn't in service. It logs both strands and the reason, keeps the other end, and leaves the splice unjoined.
- **The guide leads through all the work** *(proved)*. Each status is given just when it applies. For example, "No spare left" means that a splice has to be made or redone, and no choice of spares allows that. The guide moves on to a redo first, and otherwise to the next splice in tray order that can be made, even if it waits. It ends exactly when there's neither. A route that's then over its allowance has a splice that's kept or in service. That it stays on a splice that you've chosen or begun is only tested.
- **An unmade splice that has no spare left is passed over,** and reported at the end. One that needs a redo and has none comes back until you keep it.

### Changing a splice's route

**Change route**, on Plan, gives the selected splices another route.

- **It cuts nothing, and loses no reading or history** *(proved)*. Every strand keeps its length and its mark, and every splice its slot, strands, reading and history. No try or move is added. Just the given splices get the route, and one that has it already is left alone. Each begun one whose route changes logs both routes' names as they were then, and is no longer kept. One that isn't begun logs nothing, and a route that's left empty stays.
- **All of the splices are changed, or none** *(proved)*. It's refused only if a splice would leave service, which is checked on every call, or for a route that's gone, or for a slot that's empty or holds an existing splice.

### Existing splices

- **A run of them enters just what you asked for, or nothing** *(proved)*. It fills consecutive slots that held no begun or existing splice, going on into the next tray. It marks only strands that are joined to live ones.
- **A run's strands may be live or short.** It's refused if a slot doesn't exist, or if a strand doesn't exist, has been cut or has broken, or would be in two existing splices or on both sides of one.
- **Only the planned splices in those slots give way** *(proved)*, and none is lost or altered. Each goes to the first free slot from its own tray on, and stays there if the existing splice is later removed or opened. It's only tested that they go in slot order, and that the run is refused if one has nowhere to go.
- **An existing splice has no route or loss,** and counts toward no progress or allowance. Choosing one in its tray shows its strands, with **It's live** for each, and never a cut.
- **A splice can be planned on a dark strand of one,** in either order, and the form for new splices says how many will wait. It then says **Open first**, and leads you through the opening, beginning with its From strand's. If it has a live or short strand, that's moved to a spare first. A strand that's still in an existing splice can't be reported broken.
- **An existing splice is never opened while it's live, or without a test for light** *(proved)*. An opening is accepted exactly when it's been tested, and a splice with two dark, long enough strands waits for it. That frees its slot and both strands, which lose no length. They count as cut from then on, and not before.
- **An existing splice stays on the record** *(proved)*. Only opening or removing it takes it from its slot or its strands. It can be removed exactly when it's unopened and out of service. The list of opened ones only grows, and only by an opening.
- **An opened one leaves the trays and the plan.** The diagram lists it, its row comes last in the CSV, and no edit may lose its strands or its slot.

### The diagram and notices

- **The diagram marks a splice whose route is over its allowance,** even if it's kept or in service.
- **A narrow screen shows each tray as rows,** and prints the same drawing as a wide one. A tray of over 14 rows is printed in pieces that each fit on A4, with the tray's number and their own cables and tubes.
- **One routine notice shows at a time.** On a narrow screen it's a strip along the top. A refusal or a warning is never replaced by a later notice.

### Saved work

- **The browser keeps one joint, and saves every change.** The menu saves it to a file, or opens another after asking. Undo goes back 100 changes, until the page is reloaded, another joint is opened or another tab saves.
- **A file is trusted no more than the forms** *(proved)*. Each one is checked as it's opened. One that passes has every slot within its tray and records only strands that exist, and every change keeps both true. It has no strand that's longer than a logged break left it, and no provisional splice whose reading, route or strands rule that out. It can't show that a test for light was really made. It's only tested that a file is refused for a misspelled, missing or repeated key, a blank or shared name, or a history that couldn't have led to its splice.
- **An earlier version's joint still opens.** It may lack `provisional`, and then has no provisional splices. It may also lack `existing` together with `opened`.
- **A file that you save opens again, or a notice says so** *(proved)*. Saving runs the same checks. That the page's files pass them is only tested. The browser's own copy skips them, since failing one would cost you the joint in hand.
- **A saved joint that can't be read is kept until you discard it.** The page opens the example in its place. Every screen has a notice for each such text, which downloads it exactly as it was. A discard takes no other, and it's proved that it takes a yes.
- **Work that the browser hasn't saved has a warning,** as when its storage is full. It's under the tabs on every screen, offers **Save to a file**, can't be dismissed, and isn't printed. Work goes on meanwhile, and each change tries to save the whole joint again.

### Several tabs

- **A tab doesn't save over work that it hasn't shown.** If another tab has changed the joint without this one hearing, or while a question was open, the page shows the newer joint and asks you to try again.
- **A form doesn't save over a change to what it edits.** If its own cable, route, settings or selected splices have changed since it opened, saving changes nothing, says so, and shows the newer values.
- **An It broke form keeps its strand,** even if another tab moves the guide on. If that tab has changed its splice, or opened a joint, the form says so and records nothing. Other changes don't stop it, even ones that this tab hadn't heard of.
- **Unsaved work isn't merged with another tab's.** If another tab changes the joint while this one can't save, this one keeps its own work, doesn't show the other's readings or live marks, and won't save over them. Its warning says so, and stays until you reload, so save to a file first.

## Limits

These are meant, so take care with them. Undo takes back a slip, but only until the page is reloaded.

- **A provisional splice doesn't go into service when Change route gives its route a strand that's already marked live.** Only a new mark does that. The splice keeps its redo, which waits for a fresh test for light.
- **Change route doesn't ask before it puts a splice in service.** A joined splice that goes to a lit ring loses its redo, and changing it back is refused until the ring's strands are marked dark.
- **A splice that leaves a lit ring is no longer tested for light.** Nor is one whose ring is made parallel, or loses its last live strand. Nothing asks first, though the glass may still be on the lit ring.
- **A mistyped reading on a lit ring gets no redo.** If 0.03 puts a splice in service, correcting it to 0.3 leaves it in service, over its allowance.
- **A break's length can't be corrected upward.** If 9 cm was typed for 90, the form then takes no more than 9, and the strand has to be given up.
- **A wrong color order can't be corrected once that would recolor a cut strand.** The splice can't be removed either, so the joint has to be entered afresh. Check the order before the first splice.

Three faults in the page's looks remain. On a phone, an earlier refusal's notice covers Save and Cancel in the cable form until it's dismissed. A cable name of 48 characters with no spaces makes Find wider than a phone. In the drawing, a long route name can run into a strand's label, on paper too.

## The code

    stet test       # runs the tests, and with --scripts it also prints to PDF
    stet prove      # proves the claims
    stet release    # writes the site to site/dist

The code is in site/src. The page tests are beside app.stet, and share the steps in steps.tests.

| Where | What it has |
|-|-|
| rules/ | The rules, with no vars or views. rules/joint/ has a file for each subject, such as service, cutting, tries and spares. |
| job.stet | The joint in hand, and the browser's copy of it |
| other_tabs.stet | Catching up with other tabs, and the check that comes before each save |
| changes.stet | Making a change, for the forms, work.stet and marks.stet |
| undoing.stet | Undo and Restore |
| questions.stet, notices.stet | What the page asks before a step, and what it says after one |
| light_test.stet | The answer of Both are dark, and all that makes it lapse |
| files.stet, unread.stet | Files, the CSV, and saved joints that can't be read |
| slot_summary.stet | What every screen and the CSV say of a slot, for either kind of splice |
| views/ | The screens and the forms |

Most of the claims are in rules/. Those about asking first, answering and saving are in app.stet, questions.stet and files.stet, and rest on Stet's experimental model of a page. They all cover only calls that return. The compiler also checks that one function asks all the questions, and that only three write to the browser's storage. They save the joint, remember the screen and discard an unreadable joint.

The page changes a joint through the methods of `Joint`, and the claims about every change cover each method, including any that's added later. They wouldn't cover a plain function in that module. The one about provisional splices needs a joint that keeps it already, and leaves out planning one splice by itself, which the compiler checks is done only as a step of a run.

The page uses Stet's look, data table, sortable, zoomable, undo, uploads, icons, dialogs, toasts, tabs, menus and tooltips. Spares and colors are chosen from a plain select and not a combobox, since a phone's own picker needs no typing. Shortcuts and panes were left out, as the page is meant for a phone, and Enter already records a reading.
