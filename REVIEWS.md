# Reviews

## 2027-01-08, at 13313a1

I read all of the rules and screens, and drove the page in Chromium, by mouse and by touch, from 390 to 1920 px wide. I tried:

- Change route twice, on kept, provisional and in-service splices, on lit rings, with filters, across the table's pages, with odd names, and with another tab at work.
- Readings on either side of an allowance, double presses, openings with Undo and Restore, Find past a cable's end, and a full browser, which the page warns of.
- Saving a joint, replacing it and opening it again, and files that were empty, cut short, doubled or of another kind.
- Series of 576 and 1,728 splices, where no step took over five seconds, and printing trays of 48 to 144 splices to PDF.

I found one bug, and no case that breaks a proved rule.

### Bug: a tall tray's printout hides the moves to spares, the routes and the live strands

**Input.** Start your own joint. Add the cables West and East, of 192 strands each, and a route. In Joint settings, set Splices per tray to 96. Add 96 splices from West #1 to East #1. Mark West #1 live, and on Splice press Move to #97. Print the Diagram on upright A4, from Chromium 156.

**Right answer.** After the tray, the paper has Moved to spares, Routes and Live strands, as the screen does. The form allows 144 splices to a tray, SPEC.md says that the final diagram records a move, and README.md says that the print has the joint as it was built.

**What it did.** All three lists are hidden behind the end of the tray's drawing, on the last of five sheets, where only the edges of their boxes show. Nothing on the paper gives a route's allowance, lists the live strands, or says that the cable's far end has to be moved too. The page gives no warning.

- With two trays of 96, the heading "Tray 2" is hidden in the same way, so that tray has no number.
- Routes and Live strands were also hidden by a tray of 144, and by trays of 48 on A4 that's turned sideways.
- On upright A4, trays of 48, 72, 84 and 86 kept their lists. Even so, the tray's heading has a sheet to itself, and a sheet's edge can cut through a line of labels.

### For the owner to decide

These follow the rules in README.md, but could hurt. Each starts from the example, with Njoro trunk #17 marked live, which lights Egerton ring.

1. **Should Change route ask before it puts a splice in service?** Record 0.3 in tray 1, slot 5, and change it to Egerton ring. Its redo is gone, and it says "This splice is carrying customers' light", though the only notice was "Put 1 splice on Egerton ring". After a reload there's no Undo. Changing it back is then refused, and the only advice is to mark the ring's strands dark.
2. **Should a splice that leaves a lit ring still be tested for light?** In tray 2, slot 1, press Both are dark and record 0.3. Its redo asks for a test. Change it to Njoro exchange, or make the ring parallel, and the same redo is offered with no test and no question. Likewise, change slot 2, which has the live strand, to Njoro exchange, and slot 1 is no longer tested. If the edit was a slip, the glass is still on the lit ring.
3. **Should a mistyped reading on a lit ring get its redo?** In tray 2, slot 1, press Both are dark, record 0.03, and correct it to 0.3. It stays in service, over its allowance, with no redo.
4. **Should Both are dark lapse when you leave the splice?** Press it in tray 2, slot 1, visit another slot and Plan, and come back. The cut is still offered, and the answer has no time limit.
