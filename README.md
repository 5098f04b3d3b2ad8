# Gutter and Downspout Planner

This is for someone whose gutters overflow, and who is about to replace them. You draw your roofs
from above, and slide downspouts along the eaves. The page divides the rain among them as you drag,
follows it across lower roofs, and shows which gutter would overflow in a storm. Once the plan
works, it prints a job sheet with what to buy and where to hang it.

It's an aid to planning, and no substitute for a building code or a maker's tables.

## Starting it

It's a web page with no server, written in Stet. Stet's pages are experimental, and this one has
only been tried in Chromium. You need Node 22.15 or later, and the tests need Chromium too.

    stet run --watch    # serves it at http://127.0.0.1:8080
    stet test           # runs the tests
    stet prove          # proves the claims
    stet release        # writes the site to site/dist

## From an overflow to a job sheet

The page first opens on a house with a wet corner. If you've changed that plan, choose **File**, and
then **New: House with a wet corner**. Its downspouts are called D1 to D6.

1. **Read the problems.** At 75 mm of rain an hour, the panel lists two. The first is "Kitchen
   overflows its gutter", which gets 1.16 L/s and holds 0.90, since D2 pours half of the main roof's
   water onto the kitchen. The second is "D5 soaks Drive".
2. **Press Suggest a fix.** The page makes three offers, and marks each on the plan with its letter.
   Offer A is "Move D2 to Main roof, north, 0.1 m from the left", and says "Stops the overflow. Left
   to mend: D5 soaks Drive."
3. **Press Use beside A.** The overflow is gone, and the page searches again. Offer A is now "Pipe
   D5's water 0.8 m to the left", which "Leaves no problems."
4. **Press Use beside A again.** The panel says "No problems at 75 mm/h".
5. **Open the Job sheet.** It buys 51.2 m of gutter that holds 0.90 L/s, in 14 lengths with 76
   brackets, and 2.3 m that holds 1.60 L/s, in one length with 5 brackets. It buys 19.2 m of pipe,
   in 8 lengths. All 2.59 L/s that the roofs catch is shown reaching the ground. The kitchen's first
   bracket is 0.10 m along its eave and 2900 mm high, and the one at D3 is 5.50 m along and 17 mm
   lower. **Print** puts all this on paper.

You could also have dragged D2 or D3 until the kitchen was dry. To plan your own house, go through
these steps.

1. **Draw it.** Choose **File**, and then **New: Empty plot**. Drag out lean-tos, gable roofs and
   hip roofs, and add downspouts, doors, windows and paths. For an L, a T or a U, draw one roof and
   then another against it or into it.
2. **Enter its figures.** Set the rainfall. Select a roof to set its height, its gutter's capacity,
   and its hips and valleys.
3. **Mend the problems.** Take the offers, or drag downspouts and high points yourself. The strip
   under the plan shows how far each stretch of gutter drops. Pull the square beside a selected
   downspout to pipe its water away. Help lists the keys.
4. **Print the job sheet.** It has what to buy, where each face's rain ends up, and the place and
   height of every bracket.

## What's proved, and what's only tested

What's **proved** holds for every plan, whenever the page gives an answer. It isn't proved that the
page never stops with an error instead. What's **checked** is tested afresh each time the plan
changes, and stops the page with an error if it fails. What's **only tested** has been tried on
examples, and often on random plans too. The files that are named here are in site/src/rules/,
unless they're in offers/, which is beside it.

Two gaps are shared by all the rules.

- The proofs take the joins as given. Which roofs join, the shapes and valleys that this gives them,
  how much eave it takes away, and which of two equally high faces is on top, are only tested.
- The proofs end at the figures. All that the page draws, writes or does with them is only tested,
  unless it's named below. That includes the flags, "No problems", the job sheet and its shopping
  list, clicks, dragging, undo and saving.

The tests compare areas, loads, overflows, offered pipes and stretches through roofs with a slow
model, which shares no code. It takes as given the gutters' stretches, which roofs are joined, and
which of two unjoined roofs is on top (model.tests). The page tests have answers that were worked
out by hand, and one follows the example above.

**Every roof face's water is counted exactly once at the ground.**

- It's proved that what reaches the ground from each face adds up to exactly the rain on its open
  area, however many roofs it crosses and wherever it overflows. A storm's overflow at the ground is
  never more than its rain (storm.stet, network.stet).
- It's proved that the area is exact, at any size and however roofs overlap. Just one face catches
  the rain on each spot that has a roof (patches.stet).
- It's proved that the place that's found for water which leaves an eave or a downspout is on the
  top one of the lower faces there, or else on the ground (catchment.stet, wiring.stet).
- It's checked that the loads add up, and agree with what's counted at the ground. A stretch gets
  its own rain and what falls on it from above, a downspout gets what its stretches hold, and each
  overflows by just the excess. It's proved that the check misses none of those three (audit.stet).
- It's checked that water only runs onward, and never in a circle.
- Turning areas into square meters and liters is only tested. So are a stretch's capacity, each
  face's share of a downspout's load, and that a join leaves the total rain as it was.

**Each gutter stretch slopes toward its outlet or is flagged.** Here, each piece that a join leaves
counts as an eave.

- It's proved that each eave with a gutter is in exactly one gutter, whose eaves meet end to end at
  one height. Its stretches cover it with no gap, and their outlets are your downspouts, where you
  drew them (gutters.stet).
- It's proved that a stretch with no flag has a downspout at one end, and drops to it by at least
  the fall that you set. None tips away from a downspout or sinks below the fascia. Its slope is
  only flagged if it has no downspout, or the fascia has no room for its drop (fall.stet).
- It's proved that each stretch that's flagged or overflows is listed as a problem, and so is each
  downspout that backs up (problems/stretches.stet, problems/outlets.stet).
- It's proved that an eave's brackets start and end 10 cm inside it, and that no gap is wider than
  you set. Each hangs on its stretch's slope, to the nearest millimeter, so none is higher than the
  one upstream of it, even round a corner (brackets.stet). Where an old plan has two downspouts or
  high points in one place, the bracket at the very top of a stretch isn't proved to be its highest.
- It's only tested that eaves which meet share a gutter, that no needless bracket is added, and that
  downspouts and high points keep their distance.

**No offered downspout passes in front of a door or a window, or comes down indoors.**

- Both are proved. It's also proved that no other place is taken to be in front of an opening, and
  that no spot outdoors is taken to be indoors (placement.stet, clearance.stet, indoors.stet).
- It's only tested that one which you drag in front of an opening yourself is flagged.
- The proofs say where an offered downspout can't be. That a place which helps is found, or any
  place at all, is only tested.

**An offer does what it says.**

- It's proved that what's offered is a downspout on a gutter, and that one that's moved or added is
  at the place that the offer's words give. All else on the plan stays as it was (fixtures.stet,
  offers/sentences.stet).
- It's proved that a pipe's offer gives the very pipe that's laid, and that the plan is the same but
  for that one downspout's pipe (placement.stet, offers/sentences.stet). That every load, drop and
  bracket then stays as it was is only tested.
- It's only tested that an offer never takes the place of a door, a window or a high point. So are
  whether it says "Move" or "Add", how a length or an eave's name is written, its rank, and where
  its letter is.
- The problems that an offer predicts are only tested, and their loads aren't checked. That its
  figure is the overflow at the ground once it's taken is only tested too.

**Once you take an offered pipe, its downspout soaks no path.** Nor does that pipe pass in front of a
door, or under a roof.

- It's proved that its water lands under no roof and at least 50 cm from every path, and that no
  problem then says that its downspout soaks one (placement.stet, pipes.stet).
- It's proved that no centimeter of it, with both its ends, is under a roof, or in front of a door
  or of a window whose sill is at the ground (placement.stet, pipes.stet). A pipe that you lay by
  hand has no such guarantee.
- It's proved that the search finds a straight pipe whenever one of up to 3.0 m would do, by the
  rules under Pipes, and finds the shortest, with ties settled as they say (pipes.stet).
- It's only tested that each soaked path is flagged, and that its downspout is offered the pipe
  which the search found.

**A downspout that comes down or empties indoors is a problem.**

- It's proved that each such downspout on a gutter is listed, and that no other is listed as
  indoors. The problem says rightly whether it comes down or empties there, and names the highest
  face (problems/inside.stet).
- It's only tested that it's listed just once, and that the first offer moves it out.

**Each stretch that runs through a higher roof is a problem,** unless its downspout is right at that
roof's far wall. That stretch isn't flagged, though its water still runs through.

- It's proved that each stretch with a downspout that goes in and comes out again is listed, and
  that no other is said to be one. Its problem is at a place on the stretch that's under a higher
  roof, and gives the highest face there (problems/through.stet).
- It's only tested that it's listed just once, that the place is where it goes right through, that
  the roof's name is right, and that an offer mends it.

**No gutter, bracket or outlet is listed or offered on a part of an eave that a join took away.**

- It's proved that gutters and brackets are only on the pieces of eave that are left. So are outlets
  and offers, which are never at a piece's very end (storm.stet, brackets.stet, placement.stet).
- It's proved that no piece is left across a wing's width, and that all of an eave that wasn't taken
  away is in a piece (house.stet).
- It's proved that each downspout that a join leaves with no gutter is listed as a problem, and that
  no other is listed so (problems/stranded.stet).
- It's only tested that an offer moves it, and that nothing can be put there by hand. So is the
  problem for roofs that aren't joined.

**Setting a capacity changes no gutter that the selected face isn't on,** and one that's been
replaced never comes back. Both are only tested, on random houses with wings that are parted and
joined between entries (capacity.tests).

## The rules and their limits

A **face** is one slope of a roof, and its **eave** is its lower edge. A **stretch** is a length of
gutter that falls one way, between its ends, high points and downspouts. A **downspout** is the
upright, and its **pipe** leads the water away from its foot. Left and right are as you see them
from outside.

### Drawing and saving

- The plan is metric, on a grid of 10 cm, with up to 40 faces. Only the stock lengths are to the
  centimeter. Eaves run north–south or east–west, and hips and valleys are at 45° on the plan.
- A ridge is on the grid too, so it's 5 cm off center if the roof's span is an odd number of steps.
- A name is left out where it has no room, until you zoom in.
- What you type is taken when you press Enter or leave its field. If you leave it by a click or a
  tap in the side panel, that also acts on what you pressed, unless the entry does away with it.
- On a phone, a scroll that starts on the slider changes the rainfall.
- Undo keeps 200 steps, and an edit in another tab clears it. So does closing or reloading the
  page.
- The browser keeps one plan, which can be saved as a file. New and Open ask before they replace a
  plan of your own.

### Rain and gutters

- Rain falls straight down. Where faces overlap, the one with the higher eave catches it, and water
  only spills onto a face whose eave is lower.
- Only the eaves' heights decide which roof is lower. So water can land on a roof that has risen
  above its outlet, by a downspout of no length.
- Of two equally high faces that overlap, the later one catches the rain. But a wing that was drawn
  before its roof is over that roof, and so is any third roof that was drawn over the wing.
- Eaves that meet end to end at one height share a gutter. Where three meet at a point, only two of
  them do. A gutter that has come round to its own start ends there.
- A face's downspouts and high points stay 30 cm apart, even from one with no gutter. Shortening its
  eave pushes them along, and is refused if they wouldn't fit.
- An old saved plan may have two downspouts or high points in one place. No stretch is listed
  between them, and the bracket there takes the lower height.
- Gutter that's under another roof is still bought, unless a join took it away.
- The ground is level. An outlet soaks a path that's within 50 cm of it.

### Capacity

A stretch holds the capacity that you enter, whatever its fall, or 85% of it if it turns a corner.
The rest spills from where it's full. The typical capacities in the list are rough.

An entry on a face sets each whole gutter that the face is on, and no other. So one on a side of a
wing sets that side's gutter, and one on the main face sets the gutters of all its pieces. If those
differ, the main face's field shows the smallest. A piece can only be set by itself from another
face on its gutter, such as the side of the wing. A capacity that you've replaced only comes back by
Undo.

When roofs join, a gutter that they share holds the smaller of their capacities. So a new wing can
shrink a gutter, with no warning. If you've entered 1.60 L/s on a face and then draw a wing on it,
the face reads 0.90, which is what a new roof has, and the sheet buys that. It reads 1.60 again once
the roofs part.

A main face that a wing parts from keeps its own capacity while any piece has it, and otherwise
takes the smallest of theirs. The pieces get theirs back if the roofs join again, unless you've made
an entry on the main face since.

### Wings

Roofs join by themselves, as you drag and when a plan is opened. A join changes nothing that you
drew, so all is as it was once they part, but for any capacity that you've entered. A gable or hip
roof is a wing of another roof if all of these hold.

- Their eaves are equally high.
- It touches or crosses one eave of the other, and stands at least 0.5 m out from it. All that's
  behind that eave lies under the other roof.
- It's no wider than the other's span, or twice a lean-to's depth.
- On each side, it's flush with that eave's end, or leaves at least 0.5 m of it free.
- A gable's ridge is square to that eave. The Gable roof tool draws it so whenever that makes a wing.

A roof may have several wings. If either of two roofs could be the wing, the later one is. Where a
gutter still runs under or along another roof of its own height, the roofs just overlap. A problem
then says that they aren't joined, once for the pair, and why.

However far in a wing was drawn, its two sides run on into the other face, and meet it in valleys at
45°, whatever the pitches. The rest that's behind the eave is gone, a hip end too. Whatever runs
into a valley goes to its foot, and onto its own face's eave there, or onto the wing's if that face
has none left. The line of the wing's ridge divides the two valleys' water.

There's no gutter on that eave across the wing's width, nor on the wing behind it. The pieces that
are left share a gutter where they meet. Downspouts, high points and brackets are measured from the
left end of their own piece, and the pieces of one eave are numbered from the left.

Doors and windows stay, and count as before. A downspout on a part that's gone, or exactly at a
piece's end, carries nothing, isn't bought, and is a problem. A high point there does nothing. You
can move or delete either, but can't put one there.

Wings have these limits.

- A wing on a wing stays unjoined, and a link between two roofs only joins the earlier one. So draw
  the base of a U before its arms, if they're as wide as it is and overlap its corners.
- Two wings on one eave need 0.5 m of it between them, or else only the earlier one joins.
- A hip wing has to be whole. A gable's sides may differ in length and depth, so long as they meet at
  a ridge, each reaches the eave, and neither valley runs off the other roof.
- The Gable roof tool draws at 5.2 m, so it only turns a ridge for a roof of that height. For any
  other, draw the wing further in, until it's longer than it's wide, and then set its height.
- A face's fields and grips are for the face as you drew it. Doors and windows are measured along
  that too, and so is a downspout or a high point with no gutter.

### Doors and windows

A door or a window goes under an eave, or in a gable, which is any end of a face that's set to
Straight. In a gable it's measured from the eave, and can be right under the ridge. An end that has
one can't be made a hip or a valley.

A downspout passes in front of one, under an eave or in a gable, if all of these hold.

- It comes down from above the opening's sill, and less than 20 cm to its side.
- It's between 60 cm behind that eave or gable end and 3 m in front of a door, or 1 m in front of a
  window. Both ends of that are included.
- It hasn't ended above the opening. A downspout that empties onto a lower face, piped or not, ends
  there, and passes no opening whose top is at or below that face's eave. One that goes to the
  ground or a drain goes all the way down.

Doors and windows have these limits.

- A shorter eave pushes its doors and windows along, and a shallower face pushes those in its gables.
- "Slopes to" turns a face with its doors and windows, so a gable's door can change walls.
- Where a gable is in line with another wall, a new door or window goes in the higher one, or under
  the eave if they're as high. To reach the other, drag one there from its own face.
- A door or window under a ridge belongs to just one of the two faces. The view under the plan only
  shows those that are under an eave.

### Indoors

A downspout comes down where its water would fall with no pipe. That spot is indoors if it's under
another face whose eave is as high as the downspout's own, or higher. A drained downspout goes to
the ground, so it's indoors under a lower face too. One that hangs over a lower face and is piped to
the ground doesn't count as indoors. The plan can't tell a room from a carport or an overhang, so
those count as indoors.

You may put a downspout there, or move a roof over one. One that comes down indoors is flagged,
drained or not. So is one that comes down outdoors, isn't drained, and is piped to a spot indoors.
The flag names the face that's on top there, and changes no flow, drop, bracket or fitting. A bare
eave under a higher roof isn't flagged.

### A gutter through a higher roof

A stretch that has a downspout is a problem if it goes in under a higher roof and comes out again,
as in "Roof 1, south has a stretch that runs through Roof 2". It's under one wherever a downspout
would come down indoors there. It's listed once, and flagged under the first roof that it goes
through. That changes no flow, drop, bracket or fitting. A stretch that only starts or ends under
the roof isn't this problem, so a high point there mends it.

This rule has these limits.

- A stretch that ends at the roof's far wall hasn't come out again, even if its downspout is there
  and outdoors. That would only hide the problem, so the place is only offered for a downspout that
  has no other.
- A roof of the gutter's own height isn't higher. There the problem is that they aren't joined.
- Higher roofs that touch count as one, since the gutter doesn't come out between them.
- An offer only mends this where the high point that's halfway between two downspouts would be under
  the roof, or where one is there already.

### Offers

**Suggest a fix** makes up to three offers, which the page also calls suggestions. An offer moves,
adds or pipes one downspout, which then has no drain. It never changes a gutter's size, and never
places or moves a high point. If no place that's clear and outdoors helps, nothing is offered for
that gutter.

A downspout that's indoors or has no gutter is urgent, so the offer that moves it comes before
anything else, even off a drain, and even if its gutter would then overflow. One that's indoors is
only moved along its own gutter. One that has no gutter is moved onto the wing or the eave that it
meets. If one empties indoors and soaks a path there, a new pipe that mends both may come first.

After that, an offer that leaves fewer problems comes first, and then one that leaves less harm,
such as less water over the edge. A pipe is ranked like the others. But it comes before a move of
its downspout that spills no less water and leaves the same problems, which means that their
headlines read the same.

An offer says "Stops the overflow." if something spills now and nothing would then, not even onto a
roof. Otherwise it may say "Cuts the overflow at the ground to 4.45 L/s." That's what the job sheet
would then show "as overflow", from all the faces together, and it's only given if it's less than
now. The figure plays no part in an offer's rank.

Offers have these limits.

- The search tries a sample of the places on a long gutter, so it can miss one that helps.
- An offer may empty a downspout onto a lower roof that has no gutter.
- On the largest plans, a search can take about half a minute, or longer.

### Pipes

When a downspout soaks a path, **Suggest a fix** also tries leaving it where it hangs and piping its
water away, as in "Pipe D1's water 1.5 m outward". The offer's letter is where the water would land.
Use lays the pipe as if you'd typed it in, in place of any that was there, and one Undo takes it
back. The hint at the foot of the plan is hidden while a pipe is offered, so that it can't cover the
letter.

An offered pipe goes straight outward, or straight to the left or the right, and is 0.1 to 3.0 m
long, in steps of 0.1 m. Its water has to land on open ground, so neither on a lower roof nor
indoors, and soak no path. No part of it, its end included, may be in front of a door, or of a
window whose sill is at the ground. "In front" reaches as far as it does for a downspout, and a pipe
may pass below any other window. Nor may any part of it be under a roof, however high or low. A
downspout is offered only the shortest such pipe. In a tie, outward comes first, and then left.

Pipes have these limits.

- **A pipe that you lay by hand is only checked where it ends, and never against a door or a
  window.** So it isn't flagged for lying across a doorway, or running through a building.
- No pipe is offered for a downspout that passes in front of a door or a window, or comes down
  indoors, since no offer may do either. Move it first.
- Nor is one offered for a downspout that hangs over a lower roof, since it would start under that.
- A pipe that's longer, slants or turns a corner is never offered, though you can lay one by hand.
  Nor is one offered for any problem but a soaked path.
- On its way, an offered pipe may cross a path.
- For roofs, a pipe lies where its water would fall, 5 cm to the right and outward. So one that goes
  outward may run along a roof that's on its left, but not along one that's on its right.

## Finding your way in the code

The code is in site/src/. In rules/, a `Plan` is what you drew, a `House` is that plan with its
wings joined, and a `Storm` is that house in the rain. Each holds the one before it. A storm's
problems are found in rules/problems/, and rules/capacity.stet says what a gutter holds. In offers/,
gathering.stet runs the searches and ranking.stet orders what they find. The views are in drawing/,
inspector/ and sheet/, and at the top.

It uses the starter's look, extra/data_table, extra/gestures, extra/undo, icons, and the widgets for
dialogs, menus, shortcuts, tabs, toasts and tooltips. It leaves out extra/zoomable, which is for a
picture with edges, where the plan has none and its handles keep their size. It leaves out
extra/panes, since the side panel has one useful width and moves below the plan on a phone. And it
opens a plan with a plain file field, since uploads is for sending files with progress.
