# Reviews

## 2027-01-08, of df3671e

Two bugs were found, both in how a stroke is read. Positions are in the pad's units, and a link is given by what follows `?tower=`.

### Bugs

**1. An outline that's closed along the ground gets a shelf across its tip, with buds on it.**

- Input: pick Bare, and draw a triangle in one stroke: (-200,0), (0,900), (200,0), and back along the ground to (-200,0).
- Right answer: the outline (200,0) (0,900), and 1 spire. README.md says "If you draw both halves, one is kept", and that a stroke from the ground to the center line is a whole new tower. Neither half has a ledge.
- What it did: with no warning, the outline became (200,0) (0,900) (200,900) (0,900). That's a shelf with no thickness, as wide as the base and balanced on the tip. It carries 39 buds, in three tiers in the sky.
- A shaky hand gets the same, and so does drawing the base first, or closing just one half down the center line and along the ground. The half (200,0) (200,250) (110,250) (110,550) (0,900) has 28 spires by itself, and 211 when it's closed by (0,0) (200,0). Drawn from its tip, round both halves and back to the tip, it rightly has 28.
- If the new tower is shorter than the old, the old top stays too. On Bare, (200,0) (200,250) (110,250) (0,600) (0,0) (200,0) leaves Bare's top 300 units balanced on the new tip.
- "Where a stroke dips, it stays level" doesn't excuse it, since a line drawn on the ground turns up 900 units above it. Undo does take it back.

**2. A low dome drawn across both halves can cut the tower in two.**

- Input: pick Bare, and draw (-150,540), (-80,585), (0,600), (100,585), (170,570) in one stroke.
- Right answer: one half of the dome becomes the top, with its tip at (0,600) and nothing above it. README.md says that one half is kept, and a stroke that ends on the center line makes a new tip.
- What it did: with no warning, it kept neither half. The outline became … (136,528) (0,540) (0,600) (170,600) (115,612) … (0,900). So the tower has no width from 540 to 600, Bare's old top hangs above that gap, and there are 211 spires.
- (-60,530) (0,600) (120,570) goes wrong in the same way. (-120,560) (0,600) (130,560), whose ends are level, comes out right.

### For the owner to decide

1. **May a bud be taller than its parent?** SPEC.md says that every bud is smaller, but the Bud height ticket leaves no room to keep that for height. In 3.200.0.1.10.60.30.0.0.100.0.200.200.80.200.0.1000, the tower is 1,000 units tall and each bud is 1,200. It happens in the first generation, whenever a bud's size times Bud height is over 100%. Only "narrower" is proved.
2. **Should trying out settings push a drawing off the earlier towers?** Draw a tower, and then 13 times pick Lotus or Pidha and move a slider. The drawing is off the list, and after a reload it's gone for good. The page does say that the list holds twelve.
3. **Is 5 units enough to tell a base from a body?** In 1.1.10.60.30.0.0.20.0.20.5.200.6.200.300.170.300.170.600.0.1000, the tower flares 6 units above the ground. So buds that look 240 wide at the bottom sit on ledges 30 wide, and hang far over the edge.
4. **Should a link have an end mark?** 1.3.10.40.30.1.1.200.0.0.1000 without its last digit opens, with no warning, as a tower a tenth as tall. The other damaged links that were tried were refused.

### What was tried, and held

All of it was on the built page, in Chromium.

- The ticket's cases, apart from opening case 5's copied link, and a downloaded plotter's file.
- 300 generated towers, with folds, slopes, Lean and Bud height, against a separate model of README.md's rules. The counts, each spire's place and size, sampled points of the ink and the plot's margins all agreed.
- Print as a real PDF: upright, on its side, zoomed in, in dark mode, from a phone's width, and with a toast or the Plot dialog showing. Each was one sheet with the whole cluster on it.
- Two tabs, a frozen tab, Back to a cached page, a release off the pad, Escape and Ctrl+Z in the middle of a slider's drag, and the corner keys.
- The largest towers. Plot took 17 s on a comb of 299 corners with 2,971 spires, and 2 s on one of 39 corners with as many.
