# Gutter and Downspout Planner

A roof plan where downspouts slide along the eaves. It divides the rain among them as you drag,
follows it across lower roofs, and shows which gutter would overflow in a storm.

It's a web page with no server, written in Stet. Stet's pages are experimental, and this one has
only been tried in Chromium.

    stet run --watch    # serves it at http://127.0.0.1:8080
    stet test           # needs Node 22.15 or later, and Chromium
    stet release        # writes the site to site/dist

## Using it

It opens on a house with one wet corner. Drag D2 or D3 to dry it, or press **Suggest a fix**.

- **Draw your own** with File → New: Empty plot. Drag out lean-tos, gable roofs and hip roofs, and
  add downspouts, doors, windows and paths. Select a roof to set its height, its gutter's capacity,
  and its hips and valleys.
- **Set the rainfall,** and drag downspouts and high points. The strip under the plan shows how far
  each stretch drops. Pull the square beside a selected downspout to pipe its water away.
- **Print the job sheet.** It has what to buy, where each face's rain ends up, and the place and
  height of every bracket.

The plan is kept in the browser, and can be saved as a file. Help lists the keys.

## The rules that it keeps

The rules are in site/src/rules/, which has no vars or views. What's proved is proved of calls that
return.

**Every roof face's water is counted exactly once at the ground.** It's proved that what reaches the
ground from each face adds up to exactly the rain on its open area, however many roofs it crosses
and wherever it overflows (storm.stet, network.stet). Measuring that area where roofs overlap is
only tested, against a slow model, and so is sending the water to the right gutter. That water only
runs onward, and never in a circle, is checked on every call.

**Each gutter stretch slopes toward its outlet or is flagged.** It's proved that a stretch with no
flag has a downspout at one end, and drops to it by at least the fall that you set. It's also proved
that a gutter's stretches cover it with no gap or step, that none tips away from a downspout or
sinks below the fascia, and that a stretch is only flagged if it has no downspout or the fascia has
no room for its drop (fall.stet). Rounding a bracket's height to the millimeter never makes a hump
(brackets.stet). Joining eaves into gutters, spacing the brackets, and showing the flags are only
tested.

**No suggested downspout passes in front of a door or window.** Each suggestion is checked as it's
made, and dropped if it fails. It's proved that no suggestion can exist without passing, and that
the check refuses exactly the pipes that come down from above an opening's sill, less than 20 cm to
its side, and between 60 cm behind its eave and a meter in front (suggestions.stet,
clearance.stet). That the search finds a good place, or any, is only tested. A downspout that you
drag in front of an opening is allowed, and flagged.

**No suggested downspout comes down indoors.** A spot is indoors for a downspout if it's under another
face whose eave is as high as the downspout's own, or higher. A downspout comes down at the spot
where its water would fall with no pipe. It's proved that no suggestion can exist that comes down
indoors, and that the check takes no spot outdoors for one indoors (suggestions.stet, indoors.stet).
If no place outdoors helps, nothing is suggested for that gutter.

**A downspout that comes down or empties indoors is a problem.** You may put one there, or move a
roof over one. One that comes down indoors is flagged, drained or not. So is one that comes down
outdoors, isn't drained, and is piped to a spot indoors. The flag names the face that's on top
there, and changes no flow, drop, bracket or fitting. It's proved that the list of problems is never
empty while a gutter has either kind (problems.stet). Which kind and which face the flag names, and
that the page says "No problems" only for an empty list, are only tested.

Suggest a fix offers to move either kind out before anything else, even off a drain, and even if its
gutter would then overflow. It only looks along the downspout's own gutter. That's only tested.

Everything else is only tested: soaked paths, the shopping list, dragging, undo, saving, and what the
page draws. The page tests compare its figures with answers that were worked out by hand.

## What it assumes

It's an aid to planning, and no substitute for a building code or a maker's tables.

- It's metric, on a grid of 10 cm, with up to 40 faces. Eaves run north–south or east–west, and hips
  and valleys are at 45° on the plan.
- Rain falls straight down. Where faces overlap, the one with the higher eave catches it, and water
  only spills onto a face whose eave is lower.
- The plan can't tell a room from a carport or an overhang, so those count as indoors.
- A stretch holds the capacity that you enter, whatever its fall, or 85% of it if it turns a corner.
  The rest spills from where it's full. The typical capacities that are offered are rough.
- The ground is level. An outlet soaks a path that's within 50 cm of it.
- Doors and windows go under an eave, so one in a gable end can't be drawn.
- A suggestion moves or adds one downspout. It never changes a gutter's size or a high point.

## Stet's parts

It uses the starter's look, extra/data_table, extra/gestures, extra/undo, icons, and the widgets for
dialogs, menus, shortcuts, tabs, toasts and tooltips. It leaves out extra/zoomable, which is for a
picture with edges, where the plan has none and its handles keep their size. It leaves out
extra/panes, since the side panel has one useful width and moves below the plan on a phone. And it
opens a plan with a plain file field, since uploads is for sending files with progress.
