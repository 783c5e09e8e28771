# Spires upon Spires

This is a web page for drawing clustered towers, like those of some Indian temples. You draw half of one tower's outline. The page mirrors it and finds its *ledges*, which are the level or gently sloping places that face upward. On each it seats a smaller copy of the tower, called a *bud*, and those bud in turn. The tower and its buds are all *spires*. Every correction passes down through the whole cluster. The result is a front view with its hidden lines removed, to print or to plot with a pen.

## From a drawing to a plotter file

You need Stet, and Node 22.15 or later.

1. Run `stet run --watch` in this folder, and open http://127.0.0.1:8080. You draw on the *pad* at the left, and the cluster is shown beside it.
2. Under "Start from", pick **Bare**. It has no ledges, so the page counts "1 spire".
3. Press on the tower's right edge, halfway up the pad, and draw a level line in to the dashed center line. That gives the tower a flat roof. Three buds stand on it, each with a roof and buds of its own, and the page counts "40 spires".
4. Pick **Ink** to see the lines that a pen would draw. **Stone** brings back the shading.
5. Press **Plot**, choose A4, A3 or US Letter, and press **Download SVG**. You get spires-upon-spires.svg, with one layer for the tower, and one for each *generation*, or round of budding, which makes four.

**Print** gives a line drawing on one sheet instead, and **Copy link** shares the tower.

## How far to trust it

The three rules in [SPEC.md](SPEC.md) are proved for every outline and setting. Every bud has exactly one parent, and is smaller than it. A ledge gets a bud only if the bud's base fits on it. The left and right halves hold the same number of spires in each generation.

Those proofs are about the numbers behind the picture. Reading what your hand drew, the picture itself, the plotter file and saving are only tested. [The details](#whats-proved) follow the rules below.

Stet's pages are experimental. This one has been tried only in Chromium, and its files haven't been run through a real plotter.

## Shaping a tower

The pad is 1,000 units high, and an outline has at most 300 corners.

- **Draw** over any part of the outline to replace it. Each line that you draw is a *stroke*. Go out and then back in to make a ledge. Escape drops a stroke that's under way.
- **Corners** lets you drag one corner, or drag an edge to add one. It also works by keyboard, where an arrow moves a corner by 4 units, or by 20 with Shift and 1 with Alt.
- **Lean** lets a bud on a narrow ledge be built into the wall behind it. It's the share of the bud's base that the wall may cut away, from 0 to 80%. Kandariya, under "Start from", shows how that looks, and Bare has 75% so that a first drawing buds. For larger buds, raise Lean, widen a ledge, or narrow the tower's *foot*, where it meets the ground.
- **Bud height** makes the buds taller and no wider, from 100 to 200%. The towers to start from have 100%.
- **Undo,** or Ctrl+Z, holds 200 steps. A stroke is one step, and so is each press of an arrow key.

## The rules

### How a stroke is read

- **Dips.** An outline may lean out, but never turns downward. Where a stroke dips, it stays level.
- **Tips and feet.** A stroke that ends within 10 units of the center line makes a new tip, and one that starts within 12 of the ground makes a new foot. So one from the ground to the center line is a whole new tower. A foot has to be at least 10 units out.
- **Closing lines.** A line along the ground or the center line that only closes a shape makes no difference, whether it's drawn first or last. It has to stay within 12 units of the ground, or 10 of the center line. One that goes up the center line past the tip is kept as a *mast*, a pole with no width. If a stroke is on the ground at the center line partway through, it's cut there, and the part that takes in the most stone is kept.
- **Halves.** If a stroke goes over the top and on into the other half, the half that has more of the stroke is kept, just as if it had been drawn alone, along with any mast. The other half has to get more than 10 units out. It also has to end no higher than where it crossed, or else over 50 units out and at most 50 higher. Whatever else strays across stops at the center line.
- **Roofs.** A stroke that has one end on the center line, no more than 50 units below its other end, makes a new top, whichever way it's drawn. So a flat roof may sag by up to 50 units. It comes out level, at the height of its outer end, unless it rises 8 units or more above that end on the way.
- **Walls.** A stroke that rises by more than 50 units from the center line is a wall, and so is any stroke from one ledge to the next.

### How a stroke joins the outline

- If a stroke's lower end is within 12 units of a ledge's inner end, or its upper end is within 12 of a ledge's outer end, it's taken to be at that corner, and the ledge is left as it was. So redrawing a wall from one ledge to the next keeps both. The distance is in a straight line. The nearest such corner wins, even between the two ends of a stroke that's across one narrow ledge.
- Such a stroke goes no lower than the ledge that it leaves, and no higher than the one that it reaches, and a level roof goes to its ledge's height. A waver within 12 units of the corner is ignored. A stroke that runs on along the ledge for longer than that does widen it, or cover it.
- An end that makes a new foot or tip isn't moved. Any other end is joined to the old outline 12 units below or above it.

### Ledges

- A ledge is an unbroken part of the outline that runs inward, no more steeply than the "Steepest ledge" setting. That angle is rounded to a whole percent of grade, which moves it by less than a third of a degree.
- Where an outline doubles back along one level, only what shows from above is a ledge: the way in from its outermost corner to where it leaves that level. A fold inside the wall isn't one, and isn't drawn. A shelf with no thickness is one, and a ledge that's drawn twice counts once.
- A ledge needs 10 units of *headroom*. It gets no bud at all if its own tower's stone is less than that straight above its surface at its middle. Stone that reaches exactly as far out as the middle counts, and so does a shelf with no thickness.
- A ledge is taken to run right round the tower. So besides its left and right buds, it carries one on the front, of the same size and at the same height. A switch turns those off.

### A bud's size and place

- A tower's base is as wide as its widest corner within 5 units of the ground.
- A ledge's bud is the largest, in whole percents within "Bud size", that meets two limits. The ledge is at least as wide as the uncut base, less the share that Lean gives. And the uncut base is no wider than from the ledge's outer end to its parent's center line. A ledge where the smallest bud fails either limit is too narrow.
- If the whole base fits, the bud stands free in the middle of the ledge. On a slope it's sunk until its outer edge touches.
- Otherwise the bud *leans*. It's upright, with its base's outer edge at the ledge's outer end, and at that end's height. Whatever is further in than the ledge's inner end counts as cut away, and all the rest of the base is on the ledge. With Lean at 0, no bud leans.
- A bud that leans on its parent's left or right grows no buds on its own side that faces that wall.
- Only a bud's base has to fit, so its body may overlap its neighbors.

### Bud height

- Bud height stretches every bud upward from its base. Its ledges and its *carving*, the courses and ribs on its face, stretch with it, and the buds on those ledges rise to stay seated. The stretch doesn't compound from one generation to the next, and the main tower isn't stretched.
- A bud is always both narrower and shorter than its parent. If Bud height would make it as tall or taller, it's stretched only by the highest whole percent that leaves it shorter. So on the main tower a 60% bud stops at 166%, and a 50% bud at 199%. The buds on it, and all others, get the full Bud height. The slider and the link keep what was set.
- Every other rule goes by the unstretched tower, including the limits and which buds are carved.

### Counts and limits

- No spire is under 1.5% of the main tower, and a generation that would take the cluster past 3,000 spires is left out whole. The page says why when it shows fewer generations than were asked for.
- A bud that's hidden still counts, and so do both of two buds that meet in one place. The buds that aren't grown toward a wall count toward nothing. A spire on the center line belongs to neither half.
- The very densest towers, such as a pagoda of 2,971 spires, hold up Ink and Plot for some seconds while their lines are cut.

### The picture

- A bud that leans on the left or right is drawn just behind its parent, with all that grows on it. Any other is in front of its parent. Within each group, lower buds are in front of higher ones. One that leans on the front is cut at the back, so it's drawn whole.
- That decides the right half. In Stone, Ink, Print and Plot the left half is its mirror image, though Stone is lit from one side. No line is added where the halves meet. All four fit the whole cluster, and stretching thickens no line.
- The pen draws each line that can be seen once, even one that lies on the center line. Lines that are only close together are both drawn, and a speck under 0.2 units long is left out.

### The pad

- The pad shows a leaning bud cut off by the wall. It keeps its frame, so a tall bud may run off its top.
- A ledge is labeled with its bud's size, as in "33%" or "33%, leans", or else with "no headroom", even if it's also too narrow. Labels that would overlap or run off the pad are moved, and if there are more than 26 they may shrink to fit.
- "Let buds lean" is offered under the pad when Lean is under 75%, and 75% would give more generations than are shown. It sets 75%, as one step for Undo. While it's offered, the note that no ledge is wide enough advises it too.

### Saves, links and earlier towers

- The browser keeps your latest tower. A tower from a link replaces the kept one only once you change it. A tab follows a change that's made in another, even if it shows a link.
- A link has no end mark. One that's cut short is refused, unless what's left happens to be a tower.
- **Earlier towers** lists the towers that others replaced, with the latest first. Picking one brings back its outline and settings as one step for Undo, and it stays listed. The list outlasts a reload, and is the same in every tab.
- The kept tower goes to the head of that list when you pick a tower to start from, pick an earlier one, or change one from a link. Nothing else adds to the list, and Undo and Redo leave it alone. Picking the kept tower while it's shown does nothing.
- A tower to start from isn't listed if its outline and settings are both unchanged, and a tower that's already listed moves to the head. Towers that differ only in a setting, such as Lean or Bud height, are different towers. An earlier tower's name gives its settings.
- The list holds twelve. A thirteenth pushes out the last, sparing one that was just picked.
- If the browser has no room to list the kept tower, that tower isn't saved over. The page says that it couldn't save, holds the new tower in its address, as a link, and tries again at each change.
- A save that can't be read gives the first tower to start from, and is set aside in the browser's storage as "tower.unread". A list that can't be read is set aside as "earlier-towers.unread".
- Saves, links and earlier towers from before there was a Lean or a Bud height open with 0 and 100%. So a Bare from before Lean counts as changed, and gets listed. An old tower with a slit or a fold may show fewer buds than it once did.

## What's proved

Besides SPEC.md's three rules, these are proved. A change could still stop part way with an error, since an index or a sum that the compiler can't show to be safe is checked as the page runs.

- **Ledges.** Every ledge that the rules describe is found, and none has its own tower's wall standing on it. Just those that lack headroom are picked to be marked so, and they get no bud.
- **Buds.** Any other ledge that isn't too narrow gets the largest bud that's allowed and fits, to within 0.01% of the main tower. It gets exactly one on the left, the right and the front, unless a rule above leaves that out, and no spire has two in one place.
- **Places.** A bud whose whole base fits is over its ledge's middle, at a height between its ends. Any other leans as the rules say. Each is stretched as they say too, and rises with its parent's ledge.
- **Counts.** Every spire has a mirror image, and the counts worked out for the table are right. The limits of 1.5% and 3,000 hold, and a cluster that stops early records the true reason.
- **Joins.** Once a stroke has been read, an end within 12 units of a ledge's corner is moved to the nearest such corner, unless the other end's ledge is in the way. That ledge's corners, and all beyond them, stay put. A stroke with no such end isn't moved. An accepted stroke replaces the corners at its heights, and keeps those more than 12 units below or above, except above a new tip.
- **Corners.** Moving one moves no other, and leaves a valid outline. It goes just where it's asked to whenever that's valid.
- **Earlier towers.** One that's added comes first, and is listed once. Another goes only from a full list of twelve, and is the last that wasn't just picked.

## What's only tested

- **Strokes.** Examples and generated strokes check how one is read, joined away from a ledge or refused, and that a redrawn wall doesn't widen or cover its ledge. Examples check adding and removing a corner, and where a blocked one stops.
- **Ledges.** A plain model checks that no visible ledge is missed, and that a bud touches its slope, on generated towers and 6,912 small ones. Each angle's rounding is tried.
- **Bud height.** Generated clusters are compared with the same ones at 100%, to see that nothing else changes.
- **The picture,** which uses floating point. The spires' order and places are compared with a plain painter's, and the plotter file with one worked out by hand.
- **Hidden lines.** A slow model looks for ink that's missing, stray, doubled, unmirrored or in the wrong generation, on generated towers, 576 small ones and those to start from. It takes one tower's outline and carving from the code, so those have tests of their own.
- **The page.** Tests read back the counts, notes, labels, saves, links, Undo, keys and gestures. Random steps in two tabs check which earlier towers are listed, and in what order.

## The code

    stet test       # runs the tests, many of which need Chromium
    stet prove      # proves the claims
    stet release    # writes the site to site/dist

It's all in site/src. The code calls the outline a *profile*, and the center line the *axis*.

- rules/ has the outline, the ledges and the cluster, in whole numbers. The claims about a cluster are in rules/cluster.stet.
- rules/stroke.stet reads a stroke, by the rules in rules/stroke/. Then rules/joins.stet and rules/redraw.stet join it to the outline.
- drawing/ turns a cluster into lines and a sheet.
- studio.stet and hand.stet hold the state, and views/ shows it.
- The tests share towers from rules/samples.tests, strokes from rules/sketches.tests, and links and page steps from links.tests and steps.tests.

Spec functions, the numbers that are written out in claims, and the slow models repeat the code on purpose. Keep them apart from it, so that one slip can't change both.

The page uses Stet's look, zoomable, data_table, undo, range_slider, dialog, toasts, tooltips, shortcuts and icons. It leaves out panes, because the three columns have to rearrange themselves on a phone, and tabs, because Draw/Corners and Stone/Ink are modes of one picture and not separate panels.
