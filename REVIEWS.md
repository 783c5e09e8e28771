# Reviews

## 2027-01-08, of b78b057

A second review of the same code, which looked where the one below didn't. Two more bugs were found, and that review's two still stand. Positions and links are given as they are there.

### Bugs

**1. A flat roof that sags a little cuts through the tower, and the old top stays.**

- Input: pick Bare, and draw from its wall at (145,500) straight in to the center line at (0,492). That's 8 units off level, which is 5 pixels in a window of 1400 by 900, and under 3 on a phone.
- Right answer: a flat top, … (145,500) (0,500), with nothing above it. README.md says that a stroke that ends on the center line makes a new tip, and "Where a stroke dips, it stays level". The pad's hint promises the new tip too. Ending at (0,493) or (0,500) does give that.
- What it did: with no warning, the outline became … (147,480) (0,492) (145,500) (140,512) … (0,900). The tower is slit to the center line, with Bare's old top balanced on a point, and every bud is slit likewise.
- Sags of 10 and 30 units do the same, and so do a shaky line, a stroke on the left half, and a finger. Unlike bug 2 below, the stroke stays on one half. Undo does take it back.

**2. The thumbs of Bud size can't be dragged once both are at one end.** This one is small.

- Input: drag the right thumb to 60%, and then the left one to 60%. Now drag the thumb back to the left.
- Right answer: the smallest size follows the pointer, as it does from 30–30% when the thumb's left side is dragged.
- What it did: it stayed at 60–60%, wherever on the thumb it was pressed. It sticks at 5–5% too, and by mouse or finger. Pressing the bare track frees it, and so does an arrow key.

### For the owner to decide

1. **Should redrawing a wall cost the ledge under it?** In 2.75.3.10.40.30.1.1.200.0.200.300.180.300.180.600.0.900, trace the wall exactly, from (180,300) to (180,500). The ledge's outer corner drops from 300 to 288, which makes it too steep, and 11 spires become 1. README.md does keep only the corners that are more than 12 units from a stroke.
2. **Should a flick at the end of a downward stroke lift it off the ground?** On Bare, draw (0,900) (110,550) (110,250) (200,250) (200,0), and lift off by way of (210,40). The lowest 40 units of the stroke are dropped, and Bare's old foot stays, with a stray ledge on it. A stroke that goes down and all the way back up is flattened to one level.
3. **Should a tab that shows a link follow other tabs?** Open a link in one tab, and change your own tower in another. The first tab turns to your tower without a word, though its address is still the link's. So you can't draw with a friend's tower beside yours. A reload brings theirs back.
4. **Are 200 steps of Undo enough, when each key press is one?** Draw a tower, draw another over it, and take Bud height to 200% and back by the arrow keys. Undo can no longer reach the first, and it isn't among the earlier towers. README.md doesn't give this limit.

### What was tried, and held

All of it was on the built page, in Chromium.

- The ticket's case 5, with its copied link opened in a browser that had nothing saved.
- 240 random corner drags and keys on six of the towers to start from, all undone, redone and reloaded.
- Painted spires against the pen's lines, by screenshots of 40 generated towers. They agreed, but for 3 pixels in one.
- Storage that was really full and was then freed, and the site served from a subfolder.
- Undo by Ctrl+Z with Caps Lock, on a Cyrillic layout and with nothing focused.
- Drawing and sliding by emulated touch, scrolling from on top of a slider, and the page and the Plot dialog in five small windows, down to 320 pixels each way.
- A tower of 298 corners and 1,555 spires, with buds of up to 60% at a Bud height of 200%. Ink took 3 s, and a stroke about 0.4 s for each move.

## 2027-01-08, of df3671e

Two bugs were found, both in how a stroke is read. Positions are in the pad's units, and a link is given by what follows `?tower=`.

### Bugs

**1. An outline that's closed along the ground gets a shelf across its tip, with buds on it.**

- Input: pick Bare, and draw a triangle in one stroke: (-200,0), (0,900), (200,0), and back along the ground to (-200,0).
- Right answer: the outline (200,0) (0,900), and 1 spire. README.md says "If you draw both halves, one is kept", and that a stroke from the ground to the center line is a whole new tower. Neither half has a ledge.
- What it did: with no warning, the outline became (200,0) (0,900) (200,900) (0,900). That's a shelf with no thickness, as wide as the base and balanced on the tip. It carries 39 buds, in three tiers in the sky.
- A shaky hand gets the same, and so does drawing the base first, or closing just one half down the center line and along the ground. The half (200,0) (200,250) (110,250) (110,550) (0,900) has 28 spires by itself, and 211 when it's closed by (0,0) (200,0). Drawn from its tip, round both halves and back to the tip, it rightly has 28.
- If the new tower is shorter than the old, the old top stays too. On Bare, (200,0) (200,250) (110,250) (0,600) (0,0) (200,0) leaves Bare's top 300 units balanced on the new tip.
- "Where a stroke dips, it stays level" doesn't excuse it, since a line drawn on the ground turns up 900 units above it. Undo does take it back.

**2. A low dome drawn across both halves can cut the tower in two.**

- Input: pick Bare, and draw (-150,540), (-80,585), (0,600), (100,585), (170,570) in one stroke.
- Right answer: one half of the dome becomes the top, with its tip at (0,600) and nothing above it. README.md says that one half is kept, and a stroke that ends on the center line makes a new tip.
- What it did: with no warning, it kept neither half. The outline became … (136,528) (0,540) (0,600) (170,600) (115,612) … (0,900). So the tower has no width from 540 to 600, Bare's old top hangs above that gap, and there are 211 spires.
- (-60,530) (0,600) (120,570) goes wrong in the same way. (-120,560) (0,600) (130,560), whose ends are level, comes out right.

### For the owner to decide

1. **May a bud be taller than its parent?** SPEC.md says that every bud is smaller, but the Bud height ticket leaves no room to keep that for height. In 3.200.0.1.10.60.30.0.0.100.0.200.200.80.200.0.1000, the tower is 1,000 units tall and each bud is 1,200. It happens in the first generation, whenever a bud's size times Bud height is over 100%. Only "narrower" is proved.
2. **Should trying out settings push a drawing off the earlier towers?** Draw a tower, and then 13 times pick Lotus or Pidha and move a slider. The drawing is off the list, and after a reload it's gone for good. The page does say that the list holds twelve.
3. **Is 5 units enough to tell a base from a body?** In 1.1.10.60.30.0.0.20.0.20.5.200.6.200.300.170.300.170.600.0.1000, the tower flares 6 units above the ground. So buds that look 240 wide at the bottom sit on ledges 30 wide, and hang far over the edge.
4. **Should a link have an end mark?** 1.3.10.40.30.1.1.200.0.0.1000 without its last digit opens, with no warning, as a tower a tenth as tall. The other damaged links that were tried were refused.

### What was tried, and held

All of it was on the built page, in Chromium.

- The ticket's cases, apart from opening case 5's copied link, and a downloaded plotter's file.
- 300 generated towers, with folds, slopes, Lean and Bud height, against a separate model of README.md's rules. The counts, each spire's place and size, sampled points of the ink and the plot's margins all agreed.
- Print as a real PDF: upright, on its side, zoomed in, in dark mode, from a phone's width, and with a toast or the Plot dialog showing. Each was one sheet with the whole cluster on it.
- Two tabs, a frozen tab, Back to a cached page, a release off the pad, Escape and Ctrl+Z in the middle of a slider's drag, and the corner keys.
- The largest towers. Plot took 17 s on a comb of 299 corners with 2,971 spires, and 2 s on one of 39 corners with as many.
