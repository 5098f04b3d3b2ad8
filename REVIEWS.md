# Reviews

## 2027-01-09, at 9cdde51

Places are in meters, east and then south, and settings are the defaults. "Main" is a gable roof
from (0, 0) to (12, 6), 5.2 m high. Everything below was seen on the page, in Chromium.

### Bugs, worst first

**1. Setting the gutter on one side of a wing enlarges the other side's, and hides its overflow.**

- Input: Main has D1 at (0.1, 6), D2 at (11.9, 6) and D3 at (6, 0). Select "Roof 1, south" and enter
  0.4 in Gutter capacity. Draw a gable wing from (3.5, 6) to (8.5, 12.5). The gutters on both sides
  of it now hold 0.40, and each overflows by 0.37 L/s. Select "Roof 2, west" and enter 1.6.
- Right: only the west gutter changes. The east one still holds 0.40, and its overflow is still
  listed. README.md says "To set just one, select the side of the wing that shares it."
- Seen: "No problems at 75 mm/h". "Roof 2, east" has gone from 0.40 to 0.90 with no word of it, and
  the sheet buys no gutter that holds 0.40.
- A second input: draw Main and that wing, with every gutter at 0.90. On "Roof 2, west", enter 2.8,
  and then 0.9 again. "Roof 1, south" reads 0.90, as it should. Now set the wing's height to 2.6, so
  that the roofs part. It should still read 0.90, but reads 2.80, and the sheet buys 12.0 m of that.

**2. An offer can promise an overflow that's more than all the rain.**

- Input: three lean-tos in steps, with no downspouts. Their south eaves run from (0, 4) to (10, 4),
  (0, 5) to (10, 5) and (0, 6) to (10, 6). They're 4, 1 and 1 m deep, and 7, 5 and 3 m high. The
  page says "1.25 L/s off the roofs". Press Suggest a fix.
- Right: water counts once, however many roofs it crosses (SPEC.md), so no overflow can be more than
  1.25 L/s. After A, 1.04 L/s goes over some edge, and none reaches the ground as overflow.
- Seen: A, B and C say "Cuts the overflow to" 1.88, 2.08 and 2.29 L/s.
- The opening example shows it too. At 300 mm/h, C says 6.94 L/s. After Use, the sheet's rows have
  4.45 L/s "as overflow".

### For the owner to decide

README.md names the first four as limits, but each ends in advice that shouldn't be followed. In the
first three, Main has D1 at (6, 6) and D2 at (6, 0). After Use, all four say "No problems".

1. **Should an offered pipe keep off a doorstep?** With a path from (4, 6) to (6.9, 11) and a door
   at (7, 6), A is "Pipe D1's water 1.4 m to the right", under the heading "Clear of every door and
   window". The pipe lies across the doorway and empties in it. B, a move, is clear of the door.
   SPEC.md says that no suggested downspout passes in front of one, so this may well be a bug.
2. **Should it keep out of a building?** A path covers (-1, 6) to (6, 11). A lean-to that's 6 m high
   and 2 m deep has a south eave from (6.2, 8) to (8.2, 8), and a drained downspout. A is "Pipe D1's
   water 2.2 m to the right", which is in at one wall and out at the other.
3. **Should one be offered for a downspout that hangs over a lower roof?** A lean-to that's 2.6 m
   high and 1.5 m deep has a south eave from (3, 7.5) to (9, 7.5), and a drained downspout. D1 is
   piped 2.0 m outward, onto a path from (-1, 7.6) to (13, 8.6). A is "Pipe D1's water 3.0 m to the
   right". The sheet has "5.2 m + 3.0 m", so D1 goes down to the ground inside the lean-to.
4. **Should a downspout be suggested where the "lower" roof is above it?** Lower bug 1's wing to
   5.1 m, and give it 1.6 L/s gutters and a downspout at the far end of each. Main's north eave has
   one at (6, 0), and its south eave has 0.5 L/s and none. At 90 mm/h, the only offer adds one at
   (6, 6), where the wing's ridge is about 1.6 m above the gutter. The sheet gives it 0.0 m of pipe.
5. **Should "Replace your plan?" promise less?** It says that Undo can bring the plan back until the
   page is closed or reloaded. The plan is also gone after 200 steps, where each press of an arrow
   is one, and after any edit in a second tab. Neither limit is given anywhere.

### What else was tried, with no bug found

- 12,000 plans made by random drags and edits, of which 3,468 had wings. None panicked, and each
  read back as it was saved. Joining never changed the total rain, and a quarter turn of the whole
  plan changed no downspout's load and no problem.
- All 1,347 offers on 250 of those plans, of which 122 were pipes. Each left just the problems that
  it predicted, and none was flagged as indoors or before an opening. No pipe soaked a path, or
  changed a load or a gutter.
- On the page: 150 of those plans and their sheets, six sessions of random steps, a double click on
  Use, typing and then Use, keys while a dialog is open, odd names, a phone's width and the print
  styles.
- Files that were cut short, doubled or empty are refused, and one with a byte order mark opens. A
  tab that was frozen, or returned to by Back, picks up another tab's edits before it saves.
- The largest plan, of ten hip roofs 40 m square with 40 downspouts. Opening it and searching took
  about 50 s on a busy machine. With roofs of 14 m by 9 m it took a few seconds.

## 2027-01-09, at 7fe15d6

A second look, where the first didn't go. No code has changed since, so its two bugs are still
there. Places and "Main" are as above, and each case below was seen in Chromium.

### Bugs

No new one was found.

### For the owner to decide, worst first

README.md names the first, third and fifth as limits, and is silent on the others.

1. **Should a gutter that runs through a taller building be a problem?** Main has D1 at (0.1, 6) and
   D2 at (6, 0). A gable wing from (3.5, 3.5) to (8.5, 12.5) has a downspout 0.1 m from the far end
   of each eave. At 90 mm/h, "Roof 2, east" overflows. Set the wing's height to 5.3, or to 8.0, and
   it's "No problems", with no word that the roofs no longer join. The sheet has one stretch of
   11.9 m to D1, with 5 m of it and six brackets inside the wing. As it could be built, the 3.5 m
   east of the wing has no downspout.
2. **Should drawing a wing shrink the gutter that she entered?** Main has D1 at (0.1, 6), D2 at
   (6, 0) and D3 at (11.9, 6). Enter 1.6 in Gutter capacity on "Roof 1, south", and the sheet buys
   12.0 m of that. Draw a gable wing from (3.5, 6) to (8.5, 12.5). The field now reads 0.90, which is
   the wing's default, and the sheet buys no 1.60 at all. Nothing says so, and neither README.md nor
   Help says that a shared gutter takes its smallest part's capacity.
3. **Should water that ends indoors off a bare eave be a problem?** Main has D1 at (6, 6) and D2 at
   (6, 0). A lean-to from (3, 6) to (9, 9) is 2.6 m high, slopes north, toward the house, and has no
   gutter. Its rain and all of D1's, 1.13 L/s, go off its eave into Main, under "No problems". A
   downspout that emptied there would be the most urgent problem of all.
4. **Should a suggestion pour a downspout over a porch that has no gutter?** Main has D1 at (6, 6)
   and D2 at (6, 0), and a patio from (-1, 6) to (13, 9). A lean-to from (7, 6) to (10, 10) is 2.6 m
   high, slopes south, and has a door and no gutter. The only offer moves D1 to (7, 6), on the
   porch's very edge, and "Leaves no problems". It doesn't say that D1's 0.75 L/s will then fall off
   the porch's corner.
5. **Should a slip that's corrected leave the doors where they were?** In the opening example, enter
   0.6 in the Kitchen's Eave length, and then 6. D3, the door and the window were at 5.5, 1.3 and
   2.9 m, and are now all at 0.5 m, with no warning. Only Undo puts them back. Pressing Down and then
   Up in "Slopes to" likewise takes D3 to 3.7 m.
6. **Should "Slopes to" move a door to the opposite wall?** A lean-to from (0, 0) to (6, 3) slopes
   south, with a door in its west end. Choose North, and the door is in the east end. The plan shows
   that, but suggestions then keep clear of the wrong wall.
7. **Should scrolling on a phone change the rainfall?** In the opening example, at 390 by 800, swipe
   up from the left end of the slider. The page scrolls, and the rainfall goes from 75 to 6, so the
   Kitchen's overflow is gone. Any plain slider does this in Chromium, but this one is just where a
   thumb starts. Also, if the system cancels a touch on it, the new rainfall is shown but isn't
   saved until the focus moves, and a reload loses it.

### What else was tried, with no bug found

- The search against every place on every gutter, on 639 ordinary houses with one to three problems.
  Whenever one added downspout, or one moved along its gutter, could mend everything, some offer did.
  Of 1,461 offers, three spilled over 0.01 L/s more than before, by up to 0.1 L/s, for one problem
  fewer. Each was C, and didn't mention the rise.
- 1,917 houses with wings, with their roofs drawn in the opposite order. Loads and gutter parts were
  the same, but for four where fewer roofs joined, and a problem said so. Every loop of gutter had
  four more outside corners than inside ones.
- About 1,000 random steps by mouse and keyboard. After every third, the problems, loads, drawing and
  fields were compared with a fresh page that had the same plan, and now and then so was the sheet.
- Entries that round or are refused, Ctrl+Z in a field, letters and Backspace in a list of choices,
  Escape while dragging the slider, and dragging a downspout and a halfway high point by touch.
- A 40 m eave with 135 brackets, which are all on the sheet. Eight 40 m faces that pour 2,133 L/s
  into one gutter, which adds up. Dragging among 40 faces of a house's size takes about 80 ms a move.
