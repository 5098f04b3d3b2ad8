# Reviews

## 2027-01-09, at 9cdde51

Places are in meters, east and then south, and settings are the defaults. "Main" is a gable roof
from (0, 0) to (12, 6), 5.2 m high. Everything below was seen on the page, in Chromium.

### Bugs, worst first

**1. Setting the gutter on one side of a wing enlarges the other side's, and hides its overflow.**

- Input: Main has D1 at (0.1, 6), D2 at (11.9, 6) and D3 at (6, 0). Select "Roof 1, south" and enter
  0.4 in Gutter capacity. Draw a gable wing from (3.5, 6) to (8.5, 12.5). The gutters on both sides
  of it now hold 0.40, and each overflows by 0.37 L/s. Select "Roof 2, west" and enter 1.6.
- Right: only the west gutter changes. The east one still holds 0.40, and its overflow is still
  listed. README.md says "To set just one, select the side of the wing that shares it."
- Seen: "No problems at 75 mm/h". "Roof 2, east" has gone from 0.40 to 0.90 with no word of it, and
  the sheet buys no gutter that holds 0.40.
- A second input: draw Main and that wing, with every gutter at 0.90. On "Roof 2, west", enter 2.8,
  and then 0.9 again. "Roof 1, south" reads 0.90, as it should. Now set the wing's height to 2.6, so
  that the roofs part. It should still read 0.90, but reads 2.80, and the sheet buys 12.0 m of that.

**2. An offer can promise an overflow that's more than all the rain.**

- Input: three lean-tos in steps, with no downspouts. Their south eaves run from (0, 4) to (10, 4),
  (0, 5) to (10, 5) and (0, 6) to (10, 6). They're 4, 1 and 1 m deep, and 7, 5 and 3 m high. The
  page says "1.25 L/s off the roofs". Press Suggest a fix.
- Right: water counts once, however many roofs it crosses (SPEC.md), so no overflow can be more than
  1.25 L/s. After A, 1.04 L/s goes over some edge, and none reaches the ground as overflow.
- Seen: A, B and C say "Cuts the overflow to" 1.88, 2.08 and 2.29 L/s.
- The opening example shows it too. At 300 mm/h, C says 6.94 L/s. After Use, the sheet's rows have
  4.45 L/s "as overflow".

### For the owner to decide

README.md names the first four as limits, but each ends in advice that shouldn't be followed. In the
first three, Main has D1 at (6, 6) and D2 at (6, 0). After Use, all four say "No problems".

1. **Should an offered pipe keep off a doorstep?** With a path from (4, 6) to (6.9, 11) and a door
   at (7, 6), A is "Pipe D1's water 1.4 m to the right", under the heading "Clear of every door and
   window". The pipe lies across the doorway and empties in it. B, a move, is clear of the door.
   SPEC.md says that no suggested downspout passes in front of one, so this may well be a bug.
2. **Should it keep out of a building?** A path covers (-1, 6) to (6, 11). A lean-to that's 6 m high
   and 2 m deep has a south eave from (6.2, 8) to (8.2, 8), and a drained downspout. A is "Pipe D1's
   water 2.2 m to the right", which is in at one wall and out at the other.
3. **Should one be offered for a downspout that hangs over a lower roof?** A lean-to that's 2.6 m
   high and 1.5 m deep has a south eave from (3, 7.5) to (9, 7.5), and a drained downspout. D1 is
   piped 2.0 m outward, onto a path from (-1, 7.6) to (13, 8.6). A is "Pipe D1's water 3.0 m to the
   right". The sheet has "5.2 m + 3.0 m", so D1 goes down to the ground inside the lean-to.
4. **Should a downspout be suggested where the "lower" roof is above it?** Lower bug 1's wing to
   5.1 m, and give it 1.6 L/s gutters and a downspout at the far end of each. Main's north eave has
   one at (6, 0), and its south eave has 0.5 L/s and none. At 90 mm/h, the only offer adds one at
   (6, 6), where the wing's ridge is about 1.6 m above the gutter. The sheet gives it 0.0 m of pipe.
5. **Should "Replace your plan?" promise less?** It says that Undo can bring the plan back until the
   page is closed or reloaded. The plan is also gone after 200 steps, where each press of an arrow
   is one, and after any edit in a second tab. Neither limit is given anywhere.

### What else was tried, with no bug found

- 12,000 plans made by random drags and edits, of which 3,468 had wings. None panicked, and each
  read back as it was saved. Joining never changed the total rain, and a quarter turn of the whole
  plan changed no downspout's load and no problem.
- All 1,347 offers on 250 of those plans, of which 122 were pipes. Each left just the problems that
  it predicted, and none was flagged as indoors or before an opening. No pipe soaked a path, or
  changed a load or a gutter.
- On the page: 150 of those plans and their sheets, six sessions of random steps, a double click on
  Use, typing and then Use, keys while a dialog is open, odd names, a phone's width and the print
  styles.
- Files that were cut short, doubled or empty are refused, and one with a byte order mark opens. A
  tab that was frozen, or returned to by Back, picks up another tab's edits before it saves.
- The largest plan, of ten hip roofs 40 m square with 40 downspouts. Opening it and searching took
  about 50 s on a busy machine. With roofs of 14 m by 9 m it took a few seconds.
