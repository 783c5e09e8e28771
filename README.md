# Spires upon Spires

Draw half of a tower's outline. The page mirrors it, finds its ledges and gentle slopes, and seats smaller copies there, which bud in turn, like the clustered spires of some Indian temples. Each correction passes down through the whole cluster as you draw it. The result is a front view with its hidden lines removed, to print or to plot with a pen.

It's written in Stet, whose pages are experimental. It has been tried only in Chromium, and its files haven't been run through a real plotter.

    stet run --watch    # serves it at http://127.0.0.1:8080, and needs Node 22.15 or later
    stet test           # runs the tests, many of which need Chromium
    stet prove          # proves the claims
    stet release        # writes the site to site/dist

## Using it

- **Draw** over any stretch of the outline to replace it. Go out and then back in to make a ledge. A stroke that ends on the center line makes a new tip, so one from the ground to the center line is a whole new tower. Escape drops a stroke, and Ctrl+Z undoes one.
- **Corners** lets you drag one corner, or drag an edge to add one. It also works by keyboard.
- **For larger buds,** widen a ledge or narrow the foot. Eaves and cornices give the most room.
- **Stone** shades each generation, and **Ink** shows the lines that a pen would draw.
- **Plot** downloads those lines as an SVG for A4, A3 or US Letter, with a layer for each generation. **Print** gives a line drawing on one sheet.
- The browser keeps your latest tower, and **Copy link** shares it. A tower from a link replaces yours only once you change it.

## The rules that it keeps

These three are from [SPEC.md](SPEC.md).

1. Every bud has exactly one parent, and is smaller than it.
2. A ledge gets a bud only if the bud's base fits on it.
3. The left and right halves hold the same number of spires in each generation.

The brief leaves the rest open, so these were chosen.

- An outline may lean out, but never turns downward. Where a stroke dips, it stays level. It has at most 300 corners.
- A ledge is an unbroken stretch that runs inward, no more steeply than the "Steepest ledge" setting.
- A bud is as large as its ledge and the "Bud size" setting allow, and stands in the middle of the ledge. On a slope it's sunk until its outer edge touches. Only its base has to fit, so its body may overlap its neighbors.
- A ledge is taken to run right round the tower, so it can also carry a bud on the front. A switch turns those off. A spire on the center line belongs to neither half.
- A bud is drawn in front of its parent, and lower buds in front of higher ones. Where a left and a right bud overlap across the center line, the right one is in front.
- No spire is under 1.5% of the main tower, and a generation that would take the cluster past 3,000 spires is left out whole. The page says why when it shows fewer generations than were asked for.

## What's proved, and what's only tested

These are proved for every outline and setting.

- The three rules hold for every cluster that can be built. They're claims on the `Cluster` type in site/src/rules/cluster.stet. Each bud names one parent in the generation before, and is smaller. Both ends of its base are within a real ledge of that parent, at a height between the ledge's ends, and a front bud's base is no wider than its ledge. Each spire has a mirror image.
- The left and right counts that are worked out for the table are equal.
- A ledge is refused a seat only if the smallest bud allowed won't fit. Otherwise its seat is for the largest that does, in whole percents.
- When a tidied stroke is accepted, the outline has all of the stroke's corners, and every old corner that's more than 12 units below or above it, out of a height of 1,000. A stroke that makes a new tip drops what's above it.
- Moving a corner always leaves a valid outline, and moves no other corner.

These are only tested.

- That every ledge is found, and that every seat gets its buds just once. The proofs alone would allow a cluster with buds missing, so both are compared with plain models on generated towers.
- A bud's exact height on a slope, the tidying of a shaky stroke, and that a stroke is refused only if it would leave no valid outline.
- All of the drawing, which uses floating point. Hidden lines are compared with a slow model that casts rays, and the plotter's file with one worked out by hand.
- Saving, links, undo and the gestures, including interrupted ones, by page tests that read back what's shown.

## The code

It's all in site/src. rules/ has the outline, the ledges and the cluster, in whole numbers. drawing/ turns a cluster into lines and a sheet. studio.stet and hand.stet hold the state, and views/ shows it.

The page uses Stet's look, zoomable, data_table, undo, range_slider, dialog, toasts, tooltips, shortcuts and icons. It leaves out panes, because the three columns have to rearrange themselves on a phone, and tabs, because Draw/Corners and Stone/Ink are modes of one picture and not separate panels.
