# Reviews

## 2027-01-08, at 13313a1

I read all of the rules and screens, and drove the page in Chromium, by mouse and by touch, from 390 to 1920 px wide. I tried:

- Change route twice, on kept, provisional and in-service splices, on lit rings, with filters, across the table's pages, with odd names, and with another tab at work.
- Readings on either side of an allowance, double presses, openings with Undo and Restore, Find past a cable's end, and a full browser, which the page warns of.
- Saving a joint, replacing it and opening it again, and files that were empty, cut short, doubled or of another kind.
- Series of 576 and 1,728 splices, where no step took over five seconds, and printing trays of 48 to 144 splices to PDF.

I found one bug, and no case that breaks a proved rule.

### Bug: a tall tray's printout hides the moves to spares, the routes and the live strands

**Input.** Start your own joint. Add the cables West and East, of 192 strands each, and a route. In Joint settings, set Splices per tray to 96. Add 96 splices from West #1 to East #1. Mark West #1 live, and on Splice press Move to #97. Print the Diagram on upright A4, from Chromium 156.

**Right answer.** After the tray, the paper has Moved to spares, Routes and Live strands, as the screen does. The form allows 144 splices to a tray, SPEC.md says that the final diagram records a move, and README.md says that the print has the joint as it was built.

**What it did.** All three lists are hidden behind the end of the tray's drawing, on the last of five sheets, where only the edges of their boxes show. Nothing on the paper gives a route's allowance, lists the live strands, or says that the cable's far end has to be moved too. The page gives no warning.

- With two trays of 96, the heading "Tray 2" is hidden in the same way, so that tray has no number.
- Routes and Live strands were also hidden by a tray of 144, and by trays of 48 on A4 that's turned sideways.
- On upright A4, trays of 48, 72, 84 and 86 kept their lists. Even so, the tray's heading has a sheet to itself, and a sheet's edge can cut through a line of labels.

### For the owner to decide

These follow the rules in README.md, but could hurt. Each starts from the example, with Njoro trunk #17 marked live, which lights Egerton ring.

1. **Should Change route ask before it puts a splice in service?** Record 0.3 in tray 1, slot 5, and change it to Egerton ring. Its redo is gone, and it says "This splice is carrying customers' light", though the only notice was "Put 1 splice on Egerton ring". After a reload there's no Undo. Changing it back is then refused, and the only advice is to mark the ring's strands dark.
2. **Should a splice that leaves a lit ring still be tested for light?** In tray 2, slot 1, press Both are dark and record 0.3. Its redo asks for a test. Change it to Njoro exchange, or make the ring parallel, and the same redo is offered with no test and no question. Likewise, change slot 2, which has the live strand, to Njoro exchange, and slot 1 is no longer tested. If the edit was a slip, the glass is still on the lit ring.
3. **Should a mistyped reading on a lit ring get its redo?** In tray 2, slot 1, press Both are dark, record 0.03, and correct it to 0.3. It stays in service, over its allowance, with no redo.
4. **Should Both are dark lapse when you leave the splice?** Press it in tray 2, slot 1, visit another slot and Plan, and come back. The cut is still offered, and the answer has no time limit.

## 2027-01-08, at fd820fd

I read the rules and screens, and drove the released page in Chromium, where the review above didn't look. I tried:

- Killing the browser straight after a reading, opening the page offline from a subfolder, and working with storage that's blocked or full.
- Double clicks and taps that would land on the next Both are dark, Move or Keep it anyway. The second is dropped.
- Dragging a color order by touch, a partly filled last tube, odd numbers and ranges in the fields, long names at 320 and 390 px, a formula as a name in the CSV, and printing in dark mode.
- An earlier version's file, reformatted ones, and ones with a repeated slot, cable, color or strand.
- Plan's selection while its rows change, It broke with another tab at work, and 288 splices that each need two spares, where no step took over a second.
- 21,600 random steps, checking the colors, spares, offers to cut and diagram against the saved joint, and then saving each joint and opening it again. None of those steps opened an existing splice.

I found one small bug, and no case that breaks a proved rule. The printing bug above is still open.

### Bug: an It broke form that's left open records the break on another strand

**Input.** In the example, press It broke for Nakuru feeder #9, type 20, and leave the form open. In a second tab, record that same break, press Move to #19, and record 0.3. Go back to the first tab, and press Record the break.

**Right answer.** Nothing is recorded, and the page says that another tab has changed the splice, as the forms for a cable, a route, the settings and Change route do. The 20 cm was typed for #9, and #19 never broke.

**What it did.** It logged "Nakuru feeder #19 broke, with 20 cm left". The splice is no longer joined, and the guide calls for a second spare. The only sign beforehand was that the form's heading had gone from #9 to #19, with the 20 still filled in. The notice, "Recorded a break in tray 1, slot 5", names no strand. After a reload it can't be taken back (see 2 below).

### For the owner to decide

1. **Should the warning that nothing is being saved come back?** With the browser's storage full, record a reading, and dismiss "Your changes couldn't be saved on this device". Each later reading says only "Recorded", and a reload loses them all without asking. Save to a file does have them until then.
2. **Should a mistyped break be correctable, as a reading is?** In the example, report that Njoro trunk #9 broke with 9 cm left, for 90, and reload. Undo is gone, and the form takes no more than 9. A good strand has to be given up, and the diagram tells the far end to move.
3. **Should a wrong color order be correctable after the first splice?** Enter a DIN cable with the form's default of TIA-598, plan 12 splices, record one, and reload. Choosing DIN is refused, since #1 has been cut, and so is removing that splice. The guide gives the wrong colors for the other eleven unless the joint is entered afresh.
4. **Should a tick on Plan follow its splice, and not its slot?** In the example, select tray 1, slot 6, and then enter an existing splice of feeder #40 and trunk #40 there. The planned splice gives way, and the tick is now on the existing one. Remove selected takes that without asking, and Find then calls both of its strands spare.

Three things only look wrong. On a phone, an earlier refusal's notice covers Save and Cancel in the cable form until it's dismissed. A cable name of 48 characters with no spaces makes Find wider than a phone. In the drawing, the route "MOMBASA ROAD HUB 12" runs into "#14 Ringed orange".
