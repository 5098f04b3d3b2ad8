# Gutter and Downspout Planner

A roof plan where downspouts slide along the eaves. It divides the rain among them as you drag,
follows it across lower roofs, and shows which gutter would overflow in a storm.

It's a web page with no server, written in Stet. Stet's pages are experimental, and this one has
only been tried in Chromium.

    stet run --watch    # serves it at http://127.0.0.1:8080
    stet test           # needs Node 22.15 or later, and Chromium
    stet release        # writes the site to site/dist

## Open questions for the owner

- **Should a stretch be flagged if its downspout is right at the far wall of a higher roof?** Its
  water runs through that roof, but it only ends under it. For now it isn't flagged, and Suggest a
  fix avoids that place.
- **Which capacity should the main face have once a wing parts from it, if its pieces differ?** For
  now it keeps its own, as long as any piece still has that. See Capacity, under Wings.

## Using it

It opens on a house with one wet corner. Drag D2 or D3 to dry it, or press **Suggest a fix**.

- **Draw your own** with File → New: Empty plot. Drag out lean-tos, gable roofs and hip roofs, and
  add downspouts, doors, windows and paths. Select a roof to set its height, its gutter's capacity,
  and its hips and valleys.
- **Put doors and windows** under an eave, or in a gable, which is any end of a face that's set to
  Straight. There they're measured from the eave, and can be right under the ridge. A shallower face
  pushes them along, and an end that has one can't be made a hip or a valley.
- **Set the rainfall,** and drag downspouts and high points. The strip under the plan shows how far
  each stretch drops. Pull the square beside a selected downspout to pipe its water away.
- **Print the job sheet.** It has what to buy, where each face's rain ends up, and the place and
  height of every bracket.

An offer says "Stops the overflow." if something spills now and nothing would then, not even onto a
roof. Otherwise it may say "Cuts the overflow at the ground to 4.45 L/s." That's what the job sheet
would then show "as overflow", from all the faces together, and it's only given if it's less than
now. The figure plays no part in an offer's rank.

What you type is taken when you press Enter or leave its field. If you leave it by a click or a tap
in the side panel, that also acts on what you pressed, unless the entry does away with it.

The browser keeps one plan, which can be saved as a file. New and Open ask before they replace a
plan of your own, since Undo only lasts until the page is closed. Help lists the keys.

## Wings

For an L, a T or a U, draw one roof and then another against it or into it. They join by themselves,
as you drag and when a plan is opened. A join changes nothing that you drew, so all is as it was
once they part, but for any capacity that you've entered.

**When.** A gable or hip roof is a wing of another roof if all of this holds:

- Their eaves are equally high.
- It touches or crosses one eave of the other, and stands at least 0.5 m out from it. All that's
  behind that eave lies under the other roof.
- It's no wider than the other's span, or twice a lean-to's depth.
- On each side, it's flush with that eave's end, or leaves at least 0.5 m of it free.
- A gable's ridge is square to that eave. The Gable roof tool draws it so whenever that makes a wing.

A roof may have several wings. If either of two roofs could be the wing, the later one is.

**Shape.** However far in it was drawn, the wing's two sides run on into the other face, and meet it
in valleys at 45°, whatever the pitches. The rest that's behind the eave is gone, a hip end too.

**Gutter.** There's none on that eave across the wing's width, nor on the wing behind it. The pieces
that are left share a gutter where they meet. Downspouts, high points and brackets are measured from
the left end of their own piece, and the pieces of one eave are numbered from the left.

**Capacity.** An entry on a face sets each whole gutter that the face is on, and no other. So one on
a side of a wing sets that side's gutter, and one on the main face sets the gutters of all its
pieces. A capacity that you've replaced only comes back by Undo. When roofs join, a gutter that they
share holds the smaller of their capacities. When they part, the main face has its own again, unless
you've replaced that on every piece, and then it has the smallest of theirs. The pieces get theirs
back if the roofs join again, unless you've made an entry on the main face since.

**Water.** Whatever runs into a valley goes to its foot, and onto its own face's eave there, or onto
the wing's if that face has none left. The line of the wing's ridge divides the two valleys' water.

**What was there.** Doors and windows stay, and count as before. A downspout on a part that's gone,
or exactly at a piece's end, carries nothing, isn't bought, and is a problem that Suggest a fix puts
first. A high point there does nothing. You can move or delete either, but can't put one there.

**Otherwise.** Where a gutter still runs under or along another roof of its own height, the roofs
just overlap. A problem says that they aren't joined, once for the pair, and why.

**Limits.**

- A wing on a wing stays unjoined, and a link between two roofs only joins the earlier one. So draw
  the base of a U before its arms, if they're as wide as it is and overlap its corners.
- Two wings on one eave need 0.5 m of it between them, or else only the earlier one joins.
- A hip wing has to be whole. A gable's sides may differ in length and depth, so long as they meet at
  a ridge, each reaches the eave, and neither valley runs off the other roof.
- The Gable roof tool draws at 5.2 m, so it only turns a ridge for a roof of that height. For any
  other, draw the wing further in, until it's longer than it's wide, and then set its height.
- A face's fields and grips are for the face as you drew it. Doors and windows are measured along
  that too, and so is a downspout or a high point with no gutter.
- If a face's pieces have different capacities, its field shows the smallest. A piece can only be
  set by itself from another face on its gutter, such as the side of the wing.
- A name is left out where it has no room, until you zoom in.

## A gutter through a higher roof

A stretch that has a downspout is a problem if it goes in under a higher roof and comes out again,
as in "Roof 1, south has a stretch that runs through Roof 2". It's under one wherever a downspout
would come down indoors there. It's listed once, and flagged under the first roof that it goes
through. That changes no flow, drop, bracket or fitting.

A stretch that only starts or ends under the roof isn't this problem, so a high point there mends
it. **Suggest a fix** tries to mend it, like any other problem.

**Limits.**

- An overhang counts too, since the plan can't tell it from a room.
- Gutter that's under a roof is still bought.
- A roof of the gutter's own height isn't higher. There the problem is that they aren't joined.
- A stretch that ends at the roof's far wall hasn't come out again, even if its downspout is there
  and outdoors. That isn't flagged, though its water still runs through. So that place is only
  suggested for a downspout that has no other.
- Higher roofs that touch count as one, since the gutter doesn't come out between them.
- A suggestion never places a high point. So it only mends this where the one that's halfway
  between two downspouts would be under the roof, or where one is there already.

## Pipes that keep a path dry

When a downspout soaks a path, **Suggest a fix** also tries leaving it where it hangs and piping its
water away, as in "Pipe D1's water 1.5 m outward". The offer's letter is where the water would land.
Use lays the pipe as if you'd typed it in, in place of any that was there, and one Undo takes it
back. The hint at the foot of the plan is hidden while a pipe is offered, so that it can't cover the
letter.

**Which pipe.** It goes straight outward, or straight to the left or the right as seen from outside,
and is 0.1 to 3.0 m long, in steps of 0.1 m. Its water has to land on open ground, so neither on a
lower roof nor indoors, and soak no path. No part of it, its end included, may be in front of a
door, or of a window whose sill is at the ground. "In front" reaches as far as it does for a
downspout, and a pipe may pass below any other window. Nor may any part of it be under a roof,
however high or low. A downspout is offered only the shortest such pipe. In a tie, outward comes
first, and then left.

**Its rank.** There are three offers at most, and a pipe is ranked like the others. But it comes
before a move that leaves the same problems and spills no less water.

**Limits.**

- No pipe is offered for a downspout that passes in front of a door or a window, or comes down
  indoors, since no suggestion may do either. Move it first.
- Nor is one offered for a downspout that hangs over a lower roof, since it would start under that.
- A pipe that's longer, slants or turns a corner is never offered, though you can lay one by hand.
  Nor is one offered for any problem but a soaked path.
- On its way, an offered pipe may cross a path.
- For roofs, a pipe lies where its water would fall, 5 cm to the right and outward. So one that goes
  outward may run along a roof that's on its left, but not along one that's on its right.

## The rules that it keeps

The rules are in site/src/rules/. What's **proved** holds for every plan, whenever the page gives an
answer. It isn't proved that the page never stops with an error instead. What's **checked** is
tested afresh each time the plan changes, and stops the page with an error if it fails.

Some gaps are shared by several rules:

- The proofs take the joins as given. Which roofs join, the shapes and valleys that this gives them,
  how much eave it takes away, and which of two equally high faces is on top, are only tested.
- The proofs end at the figures. All that the page draws, writes or does with them is only tested,
  unless it's named below. That includes the flags, "No problems", the job sheet and its shopping
  list, clicks, dragging, undo and saving.
- **A pipe that you lay by hand is only checked where it ends, and never against a door or a
  window.** So it isn't flagged for lying across a doorway, or running through a building.
- The proofs say where a suggested downspout can't be. That a place which helps is found, or any
  place at all, is only tested.

**Every roof face's water is counted exactly once at the ground.**

- Proved: what reaches the ground from each face adds up to exactly the rain on its open area,
  however many roofs it crosses and wherever it overflows (storm.stet, network.stet).
- Proved: that area is exact, at any size and however roofs overlap. Just one face catches the rain
  on each spot that has a roof (patches.stet).
- Proved: the place that's found for water which leaves an eave or a downspout is on the top one of
  the lower faces there, or else on the ground (catchment.stet, wiring.stet).
- Checked: the loads add up, and agree with what's counted at the ground. A stretch gets its own
  rain and what falls on it from above, a downspout gets what its stretches hold, and each overflows
  by just the excess. It's proved that the check misses none of those three (audit.stet).
- Checked: water only runs onward, and never in a circle.
- Only tested: turning areas into square meters and liters, that a join leaves the total rain as it
  was, a stretch's capacity, and each face's share of a downspout's load.
- Proved: a storm's overflow at the ground is never more than its rain (storm.stet).
- Only tested: the problems that an offer predicts, whose loads aren't checked, and that its figure
  is the overflow at the ground once it's taken.

The tests also compare areas, loads, overflows, offered pipes and stretches through roofs with a
slow model, which shares no code. It takes as given the gutters' stretches, which roofs are joined,
and which of two unjoined roofs is on top (model.tests). The page tests have answers that were
worked out by hand.

**No gutter, bracket or outlet is listed or suggested on a part of an eave that a join took away.**

- Proved: gutters and brackets are only on the pieces of eave that are left. So are outlets and
  suggestions, which are never at a piece's very end (storm.stet, brackets.stet, suggestions.stet).
- Proved: no piece is left across a wing's width, and all of an eave that wasn't taken away is in a
  piece (house.stet).
- Proved: each downspout that a join leaves with no gutter is listed as a problem, and no other is
  listed so (problems.stet).
- Only tested: that Suggest a fix offers to move it, that nothing can be put there by hand, and the
  problem for roofs that aren't joined.

**Setting a capacity changes no gutter that the selected face isn't on,** and one that's been
replaced never comes back. Both are only tested, on random houses with wings that are parted and
joined between entries (faces.tests).

**Each gutter stretch slopes toward its outlet or is flagged.** Here, each piece that a join leaves
counts as an eave.

- Proved: each eave with a gutter is in exactly one gutter, whose eaves meet end to end at one
  height. Its stretches cover it with no gap, and their outlets are your downspouts, where you drew
  them (gutters.stet).
- Proved: a stretch with no flag has a downspout at one end, and drops to it by at least the fall
  that you set. None tips away from a downspout or sinks below the fascia. Its slope is only flagged
  if it has no downspout, or the fascia has no room for its drop (fall.stet).
- Proved: each stretch that's flagged or overflows is listed as a problem, and so is each downspout
  that backs up (problems.stet).
- Proved: an eave's brackets start and end 10 cm inside it, and no gap is wider than you set. Each
  hangs on its stretch's slope, to the nearest millimeter, so none is higher than the one upstream
  of it, even round a corner (brackets.stet).
- Only tested: that eaves which meet share a gutter, and that no needless bracket is added.
- Only tested: a face's downspouts and high points stay 30 cm apart, even from one with no gutter.
  Shortening its eave pushes them along, and is refused if they wouldn't fit.

An old saved plan may have two downspouts or high points in one place. No stretch is listed between
them, and the bracket there takes the lower height. On such a gutter, the bracket at the very top of
a stretch isn't proved to be its highest.

**Each stretch that runs through a higher roof is listed as a problem.**

- Proved: each such stretch is listed, and no other is said to be one. Its problem is at a place on
  the stretch that's under a higher roof, and gives the highest face there (problems.stet).
- Only tested: that it's listed just once, that the place is where it goes right through, the
  roof's name, and that Suggest a fix mends it.

**No suggested downspout passes in front of a door or window,** under an eave or in a gable. A
downspout passes in front of one if all of this holds:

- It comes down from above the opening's sill, and less than 20 cm to its side.
- It's between 60 cm behind that eave or gable end and 3 m in front of a door, or 1 m in front of a
  window. Both ends of that are included.
- It hasn't ended above the opening. A downspout that empties onto a lower face, piped or not, ends
  there, and passes no opening whose top is at or below that face's eave. One that goes to the
  ground or a drain goes all the way down.

It's proved that no suggestion does so, and that no other place is taken to be in front of an
opening (suggestions.stet, clearance.stet). You may drag a downspout there yourself. That it's then
flagged is only tested.

**A suggestion does what it says.**

- Proved: it's a downspout on a gutter, and one that's moved or added is at the place that the
  offer's words give. All else on the plan stays as it was (fixtures.stet, site/src/wording.stet).
- Only tested: that it never takes the place of a door, a window or a high point, whether it says
  "Move" or "Add", and how a length or an eave's name is written.

**No suggested downspout comes down indoors.** A downspout comes down where its water would fall
with no pipe. That spot is indoors if it's under another face whose eave is as high as the
downspout's own, or higher. A drained downspout goes to the ground, so it's indoors under a lower
face too, but a suggested one is never drained. One that hangs over a lower face and is piped to the
ground doesn't count as indoors.

It's proved that no suggestion comes down indoors, and that no spot outdoors is taken to be indoors
(suggestions.stet, indoors.stet). If no place outdoors helps, nothing is suggested for that gutter.

**A downspout that comes down or empties indoors is a problem.** You may put one there, or move a
roof over one. One that comes down indoors is flagged, drained or not. So is one that comes down
outdoors, isn't drained, and is piped to a spot indoors. The flag names the face that's on top
there, and changes no flow, drop, bracket or fitting.

- Proved: each such downspout on a gutter is listed, and no other is listed as indoors. The problem
  says rightly whether it comes down or empties there, and names the highest face (problems.stet).
- Only tested: that it's listed just once.
- Only tested: Suggest a fix offers to move it out before anything else, even off a drain, and even
  if its gutter would then overflow. It only looks along the downspout's own gutter. One that has no
  gutter is as urgent, and is moved onto the wing or the eave that it meets. If one empties indoors
  and soaks a path there, a new pipe that mends both may come first.

**Once you take a pipe that's offered, that downspout soaks no path.**

- Proved: its water lands under no roof and at least 50 cm from every path, and no problem then says
  that it soaks one (suggestions.stet, pipes.stet).
- Proved: the offer's words give the pipe that's laid (site/src/wording.stet).
- Proved: the search finds a straight pipe whenever one of up to 3.0 m would do, by the rules
  under "Which pipe", and finds the shortest, with ties settled as they say (pipes.stet).
- Only tested: that each soaked path is flagged, that its downspout is offered the pipe which the
  search found, the offer's rank, and where its letter is.

**No offered pipe passes in front of a door, or under a roof,** nor in front of a window whose sill
is at the ground. That's proved of every centimeter of it, with both its ends (suggestions.stet,
pipes.stet).

**Taking a pipe changes nothing else.**

- Proved: the plan is the same but for that one downspout's pipe (suggestions.stet).
- Only tested: that every load, drop and bracket then stays as it was.

## What it assumes

It's an aid to planning, and no substitute for a building code or a maker's tables.

- It's metric, on a grid of 10 cm, with up to 40 faces. Eaves run north–south or east–west, and hips
  and valleys are at 45° on the plan. Only the stock lengths are to the centimeter.
- Rain falls straight down. Where faces overlap, the one with the higher eave catches it, and water
  only spills onto a face whose eave is lower.
- Where three eaves of one height meet at a point, only two of them share a gutter. A gutter that
  has come round to its own start ends there.
- A ridge is on the grid too, so it's 5 cm off center if the roof's span is an odd number of steps.
- The plan can't tell a room from a carport or an overhang, so those count as indoors.
- A stretch holds the capacity that you enter, whatever its fall, or 85% of it if it turns a corner.
  The rest spills from where it's full. The typical capacities that are offered are rough.
- The ground is level. An outlet soaks a path that's within 50 cm of it.
- Only the eaves' heights decide which roof is lower. So water can land on a roof that has risen
  above its outlet, by a pipe of no length.
- A pipe that you lead across a building isn't flagged, nor is a bare eave under a higher roof.
- Gutter that's under another roof is bought, unless a join took it away.
- Of two equally high faces that overlap, the later one catches the rain. But a wing that was drawn
  before its roof is over that roof, and so is any third roof that was drawn over the wing.
- Shortening an eave pushes its doors and windows along.
- Where a gable is in line with another wall, a new door or window goes in the higher one, or under
  the eave if they're as high. To reach the other, drag one there from its own face.
- A door or window under a ridge belongs to just one of the two faces. The view under the plan only
  shows those that are under an eave.
- A suggestion moves, adds or pipes one downspout. It never changes a gutter's size or a high point.
  The search tries a sample of the places on a long gutter, so it can miss one that helps.

## Stet's parts

It uses the starter's look, extra/data_table, extra/gestures, extra/undo, icons, and the widgets for
dialogs, menus, shortcuts, tabs, toasts and tooltips. It leaves out extra/zoomable, which is for a
picture with edges, where the plan has none and its handles keep their size. It leaves out
extra/panes, since the side panel has one useful width and moves below the plan on a phone. And it
opens a plan with a plain file field, since uploads is for sending files with progress.
