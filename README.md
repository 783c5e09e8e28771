# Spires upon Spires

Draw half of a tower's outline. The page mirrors it, finds its ledges and gentle slopes, and seats smaller copies there, which bud in turn, like the clustered spires of some Indian temples. Each correction passes down through the whole cluster as you draw it. The result is a front view with its hidden lines removed, to print or to plot with a pen.

It's written in Stet, whose pages are experimental. It has been tried only in Chromium, and its files haven't been run through a real plotter.

    stet run --watch    # serves it at http://127.0.0.1:8080, and needs Node 22.15 or later
    stet test           # runs the tests, many of which need Chromium
    stet prove          # proves the claims
    stet release        # writes the site to site/dist

## Using it

- **Draw** over any stretch of the outline to replace it. Go out and then back in to make a ledge. A stroke that ends within 10 units of the center line makes a new tip, so one from the ground to the center line is a whole new tower. If you draw both halves, one is kept. Escape drops a stroke, and Ctrl+Z undoes one. Undo holds 200 steps, and each press of an arrow key is one.
- **Corners** lets you drag one corner, or drag an edge to add one. It also works by keyboard, where an arrow moves a corner by 4 units, or by 20 with Shift and 1 with Alt. The pad is 1,000 units high.
- **For larger buds,** widen a ledge, narrow the foot, or raise **Lean**, which lets a bud on a narrow step be built into the wall behind it. Kandariya shows how that looks.
- **For slender buds,** raise **Bud height**, which makes them taller and no wider.
- **Stone** shades each generation, and **Ink** shows the lines that a pen would draw.
- **Plot** downloads those lines as an SVG for A4, A3 or US Letter, with a layer for each generation. **Print** gives a line drawing on one sheet.
- The browser keeps your latest tower, and **Copy link** shares it. A tower from a link replaces yours only once you change it. A tab that shows a link follows a change made in another tab. A save that can't be read gives the first tower, and is set aside in the browser's storage as "tower.unread".
- **Earlier towers** lists the towers that others replaced, with the latest first. Picking one brings back its outline and settings as one step for Undo, and it stays listed. The list outlasts a reload and is the same in every tab. One that can't be read is set aside as "earlier-towers.unread".

## The rules that it keeps

These three are from [SPEC.md](SPEC.md).

1. Every bud has exactly one parent, and is smaller than it.
2. A ledge gets a bud only if the bud's base fits on it.
3. The left and right halves hold the same number of spires in each generation.

"Smaller" means both narrower and shorter, at any Bud height.

For a bud that stands free, "its base fits" means that all of its base is on the ledge. For one that leans, it means that its parent's wall cuts away no more of the base than Lean allows, and that all the rest is on the ledge. Whatever is further in than the ledge's inner end counts as cut away.

The brief leaves the rest open. These are the page's other rules and limits.

- An outline may lean out, but never turns downward. Where a stroke dips, it stays level. It has at most 300 corners.
- If a stroke goes over the top and on into the other half, the half that has more of the stroke is kept, just as if it had been drawn alone, along with any mast on the center line. The other half has to get more than 10 units out. It also has to end no higher than where it crossed, or else over 50 units out and at most 50 higher. Whatever else strays across stops at the center line.
- A line along the ground or the center line that only closes a shape makes no difference, whether it's drawn first or last. It has to stay within 12 units of the ground, or 10 of the center line. One that goes up the center line past the tip is a mast. If a stroke is on the ground at the center line partway through, it's cut there, and the part that takes in the most stone is kept.
- A stroke that has one end on the center line, no more than 50 units below its other end, makes a new top, whichever way it's drawn. So a flat roof may sag by up to 50 units, and is then level, at the height of its outer end. It stays so unless it rises 8 units or more above that end on the way. A stroke that rises by more than 50 from the center line is a wall, and so is any stroke from one ledge to the next.
- If a stroke's lower end is within 12 units of a ledge's inner end, or its upper end is within 12 units of a ledge's outer end, it's taken to be at that corner, and that ledge is left as it was. So redrawing a wall from one ledge to the next keeps both. The distance is in a straight line, and the nearest such corner wins, even between the two ends of a stroke that's across one narrow ledge. An end that makes a new foot or tip isn't moved. Any other end is joined to the old outline 12 units below or above it.
- Such a stroke goes no lower than the ledge that it leaves, and no higher than the one that it reaches, and a level roof goes to its ledge's height. A waver within 12 units of the corner is ignored. A stroke that runs on along the ledge for longer than that does widen it, or cover it.
- A ledge is an unbroken stretch that runs inward, no more steeply than the "Steepest ledge" setting. That angle is rounded to a whole percent of grade, which moves it by less than a third of a degree.
- Where an outline doubles back along one level, only what shows from above is a ledge: the way in from its outermost corner to where it leaves that level. A fold inside the wall isn't one, and isn't drawn. A shelf with no thickness is one, and one that's drawn twice counts once.
- A ledge needs 10 units of headroom. It gets no bud, on any face, if its own tower's stone is less than that straight above its surface at its middle. Stone that reaches exactly as far out as the middle counts, and so does a shelf with no thickness. The pad marks such a ledge "no headroom", even if it's also too narrow. An old save or link with a slit or a fold may show fewer buds than it did.
- A tower's base is as wide as its widest corner that's within 5 units of the ground, since so small a gap can hardly be seen.
- A ledge's bud is the largest, in whole percents within "Bud size", that meets two limits. The ledge is at least as wide as the uncut base less the share that "Lean" gives, which is 0–80%. And the uncut base is no wider than from the ledge's outer end to its parent's center line. A ledge where the smallest bud fails either limit is too narrow.
- If that bud's whole base fits, it stands free in the middle of the ledge, and on a slope it's sunk until its outer edge touches. Otherwise it leans: it's upright, with its base's outer edge at the ledge's outer end, and at that end's height. With Lean at 0, no bud leans.
- A bud that leans on its parent's left or right grows no buds on its own side that faces that wall. Those count toward nothing, but a bud that's only hidden still counts.
- "Bud height" is 100–200%. It stretches every bud upward from its base, with its courses, ribs and ledges, and the buds on those ledges rise with them, so each stays seated. It doesn't compound from one generation to the next. The main tower isn't stretched.
- If Bud height would make a bud as tall as its parent, or taller, that bud is stretched only by the highest whole percent that leaves it shorter. So on the main tower a 60% bud stops at 166%, and a 50% bud at 199%. The buds on it, and all others, get the full Bud height. The slider and the link keep what was set.
- Every other rule goes by the unstretched tower. So Bud height doesn't change which ledges bud, the sizes, leaning, the 1.5% limit, which buds are carved, the order from back to front or the counts. Stone, Ink, Print and Plot fit the whole cluster, and stretching thickens no line. The pad keeps its frame, so a tall bud may run off its top.
- Only a bud's base has to fit, so its body may overlap its neighbors. Buds of different parents can even meet in one place, and are then both counted.
- A ledge is taken to run right round the tower, so it can also carry a bud on the front, of the same size and at the same height. One that leans is cut at the back, so it's drawn whole. A switch turns those off. A spire on the center line belongs to neither half.
- A bud that leans on the left or right is drawn just behind its parent, with all that grows on it. Any other is in front of its parent. Within each of those two groups, lower buds are in front of higher ones. That decides the right half of the picture. The left half is its mirror image, in Stone, Ink, Print and Plot, though Stone is lit from one side. No line is added where the halves meet.
- The pad shows a leaning bud cut off by the wall, and marks its ledge as in "33%, leans". Labels that would overlap or run off the pad are moved, and if there are more than 26 they may shrink to fit.
- "Let buds lean" is offered under the pad when Lean is under 75%, and 75% would give more generations than are shown. It sets 75%, as one step for Undo. While it's offered, the note that no ledge is wide enough advises it too.
- Bare has a Lean of 75%, so that a first drawing buds. Saves, links and earlier towers from before there was a Lean open with 0. Towers that differ only in Lean are different towers, so a Bare that was saved back then gets listed when it's replaced.
- The towers to start from have a Bud height of 100%, and so do saves, links and earlier towers from before there was one. A tower at 100% has the spires, picture and link that it had then. Towers that differ only in Bud height are different towers, and an earlier tower's name gives it.
- No spire is under 1.5% of the main tower, and a generation that would take the cluster past 3,000 spires is left out whole. The page says why when it shows fewer generations than were asked for. The very densest towers, such as a pagoda of 2,971 spires, hold up Ink and Plot for some seconds while their lines are cut.
- The pen draws each line that can be seen once, even one that lies on the center line. Lines that are only close together are both drawn, and a speck under 0.2 units long is left out.
- The kept tower goes to the head of the earlier towers when you pick a tower to start from, pick an earlier one, or change one from a link. Nothing else adds to the list, and Undo and Redo leave it alone. Picking the kept tower while it's shown does nothing.
- A tower to start from isn't listed if its outline and settings are both unchanged, and a tower that's already listed moves to the head. The list holds twelve. A thirteenth pushes out the last, sparing one that was just picked.
- If the browser has no room to list the kept tower, it isn't saved over. The page says that it couldn't save, holds the new tower in its address, as a link, and tries again at each change.
- A link has no end mark. One that's cut short is refused, unless what's left happens to be a tower.

## What's proved, and what's only tested

These are proved for every outline and setting, including every Lean and Bud height. The proofs are about the numbers behind the picture. Showing them on the page is only tested.

**The three rules**

- Every bud has exactly one parent, in the generation before, and is both narrower and shorter than it.
- Every bud's base fits on a ledge of its parent. The wall cuts away no more than Lean allows, and the rest is on the ledge. Even uncut, the base would fit between the ledge's outer end and the parent's center line.
- Every spire has a mirror image, so the halves hold the same number in each generation. The counts that are worked out for the table are right.

**Which ledges bud**

- A ledge faces upward, is gentle enough, and has none of its own tower's wall standing on it. Every stretch that the rules above call a ledge is found. That those rules miss no ledge that you can see is only tested.
- A ledge with less than 10 units of headroom at its middle, on the outline as you drew it, gets no bud. Just those ledges are picked to be marked "no headroom".
- Any other ledge gets the largest bud that's allowed and fits, in whole percents, or none if the smallest won't fit. On a smaller spire, that size is right to within 0.01% of the main tower.
- A ledge with room has exactly one bud on the left, one on the right and one on the front, on every spire but those of the last generation. A bud is left out only if it would be under 1.5%, if it's on the front and those are off, or if it's on the side of a leaning bud that faces the wall. No spire has two buds in one place.

**Where buds stand**

- A bud whose whole base fits stands free, over the middle of its ledge. Its base is at a height between the ledge's two ends. That it touches a sloping ledge, and doesn't hover or sink too far, is only tested.
- Any other bud leans, at the height of the ledge's outer end. On the left or right, its base's outer edge is exactly at that end. With Lean at 0, no bud leans.
- Every bud is stretched by just the Bud height, or else by the highest whole percent that leaves it shorter than its parent. The main tower isn't stretched. The buds on a stretched parent rise with its ledges.

**Limits**

- No spire is under 1.5% of the main tower, and there are at most 3,000.
- A cluster has fewer generations than were asked for only if no ledge has room, every next bud would be too small, or the next generation would take it past 3,000. It records the true reason. The note that gives it is only tested.

**Changing the outline, and earlier towers**

- A stroke is first tidied into a few corners. That step is only tested.
- A tidied stroke's end that's within 12 units of a ledge's corner, as above, is moved to the nearest such corner, unless the other end's ledge is in the way. Every corner of that ledge, and beyond it, stays just where it was. A stroke with no such end isn't moved. That the rest of a moved stroke is in its place, and doesn't widen or cover the ledge, is only tested.
- If the stroke is accepted, its corners then replace the old ones at the heights that they cover. Every old corner more than 12 units below or above them is kept, except that a new tip drops all that's above it.
- Moving a corner moves no other, and never breaks the rules for an outline. The corner goes just where it's asked to, whenever those rules allow.
- A tower that's added to the earlier towers comes first, and is listed once. The list holds at most twelve. Another tower goes only to make room in a full list, and is then the last that wasn't just picked.

The claims about a cluster are in site/src/rules/cluster.stet. The proofs don't rule out an error that stops a change part way, since an index or a sum that the compiler can't show to be safe is checked as the page runs.

**Only tested**

- Ledges and the places of their buds are compared with a plain model, on generated towers, some full of slits, and on 6,912 small ones that double back in every way. Turning "Steepest ledge" from degrees into the slope that the proofs use is tried for each setting.
- That Bud height changes nothing else. Generated clusters are compared with the same ones at 100%, for their ledges, sizes, leaning, counts and order. At 100%, the towers to start from are checked to have as many pen lines as they had before there was a Bud height, and as much ink.
- Sagging roofs, closing lines and tops that are drawn across both halves, by generated strokes that go either way, on either half, quickly or slowly. Walls are redrawn between generated ledges, with a wavering hand.
- Which half of a stroke is kept and which way it's read, how it's joined to the old outline away from a ledge, that it's refused only if it would break the rules for an outline, where a corner stops if it can't go all the way, and adding or removing a corner.
- All of the drawing, which uses floating point. The order of the spires, including which go behind their parents, is compared with a plain painter's, and the plotter's file with one worked out by hand. For Stone, points on generated towers are checked to show the nearest spire on the right, and its twin on the left. Stretched buds are checked to be drawn at the height of their ledges, and by examples to fit the frame and the sheet.
- Hidden lines. A slow model measures every edge of every spire, rims included, and finds ink that's missing, stray, doubled or in the wrong generation. It also checks that every line has its mirror image in the same generation. It's run on generated towers, on 576 small ones, and on the towers to start from with all the generations that the page shows, each with and without stretched buds. It takes one tower's outline and carving from the code. Rays check that the outline is just where stone meets sky, and the carving is checked by examples.
- When a tower is added to the earlier towers, which one that is, and the order of the rest. Random picks, links, changes, undos and reloads in two tabs are compared with a plain list.
- When "Let buds lean" is offered, and what the pad shows, including where its labels go.
- Saving, links, undo, the keys and the gestures, including interrupted ones, by page tests that read back what's shown.

## The code

It's all in site/src. rules/ has the outline, the ledges and the cluster, in whole numbers. drawing/ turns a cluster into lines and a sheet. studio.stet and hand.stet hold the state, and views/ shows it.

The page uses Stet's look, zoomable, data_table, undo, range_slider, dialog, toasts, tooltips, shortcuts and icons. It leaves out panes, because the three columns have to rearrange themselves on a phone, and tabs, because Draw/Corners and Stone/Ink are modes of one picture and not separate panels.
