import test_tabs { BrowserTab, css, open_tab, wait }
import ../drawing/hidden_lines { visible_lines }
import ../drawing/layers { back_to_front }
import ../drawing/lines { Point, path_data }
import ../links { Link, large_buds, tall_leaning_buds, two_held_back, two_steps }
import ../rules/cluster { grow }
import ../rules/presets { Preset }
import ../steps {
  begin_drawing, bud_labels, census_rows, draw, edges_of, open_two_steps, path_of, shape_used,
  spire_count, tower_outline, unmatched_edges,
}

with test_tabs

test "in ink, the tower's lines stop at the buds' bases, and follow a correction" {
  tab = open_two_steps()
  tab.type("Largest bud", "20")
  tab.click("Buds on the front too")
  tab.click("Courses and ribs")
  tab.click("Ink")
  tower = ".penwork path:first-child"
  expect path_of(tab, tower).starts_with(
    "M-180 200L-200 200L-200 0L200 0L200 200L180 200M100 200L80 200L80 500M40 500L0 1000"
  )

  begin_drawing(tab, [(240, 50), (240, 100)])
  expect tab.count(css(".penwork")) == 0 and tower_outline(tab).contains("L240 50L240 100")
  tab.pointer_up()
  expect tab.count(css(".spire")) == 0
    and path_of(tab, tower)
      .starts_with("M-240 100L-240 50L-200 38L-200 0L200 0L200 38L240 50L240 100")
}

test "a printout has only the elevation, and all of it even after zooming in" {
  tab = open_tab("/")
  tab.click("Zoom in")
  wait(1s)
  expect tab.bounding_box(css("#elevation")).width > 1.9 * tab.bounding_box(css(".stage")).width
  expect tab.is_visible(css("#pad")) and tab.is_visible("Ink") and tab.is_visible("Plot")

  tab.set_printing(true)
  expect not (tab.is_visible(css("#pad")) or tab.is_visible("Ink") or tab.is_visible("Plot"))
  expect tab.bounding_box(css("#elevation")) == tab.bounding_box(css(".stage"))
}

test "in ink, the courses and ribs are drawn" {
  tab = open_two_steps()
  tab.type("Generations", "0")
  tab.click("Ink")
  expect path_of(tab, ".penwork path").contains("M-80 200L80 200M-40 500L40 500M90 0L90 200")
}

test "a fold inside the wall isn't drawn, in stone or in ink" {
  tab = Link {
    corners: [(200, 0), (200, 200), (50, 200), (200, 200), (0, 900)],
    generations: 1,
    is_carved: false,
  }.open()

  outline = "M200 0L200 200L0 900L-200 200L-200 0L200 0"
  expect tower_outline(tab) == outline
  tab.click("Ink")
  expect path_of(tab, ".penwork path") == outline
}

// The model runs as native code, and the page as JavaScript.
test "in ink, every generation has the very lines that were checked against the model" {
  tab = open_tab("/")
  tab.click("Ink")
  design = Preset.sekhari.design()
  layers = back_to_front(grow(design.profile, design.settings.growth()))
  expect tab.count(css(".penwork path")) == 4
  for generation, lines in visible_lines(layers, design.profile, true) {
    expect path_of(tab, ".penwork path:nth-child({generation + 1})") == path_data(lines)
  }
}

// The buds are 40%, and stand 180 out on the roof. So they reach 324 out and 1,400 up.
test "the frame takes in buds that rise above the tower" {
  tab = open_two_steps()
  tab.type("Generations", "1")
  draw(tab, [(360, 0), (360, 1000), (0, 1000)])
  expect tab.attribute(css("#elevation"), "viewBox") == "-400 -1440 800 1480"
}

// Two buds of 60% stand 60 either side of the center line, and each reaches 144 across it.
const overlapping = Link {
  corners: [
    (100, 0), (100, 100), (340, 200), (340, 220), (200, 500), (120, 600), (0, 600), (0, 700),
  ],
  generations: 1,
  largest_bud: 60,
  has_front_buds: false,
}

test "in ink, buds that overlap stop at the center line, and where their feet touch is one line" {
  tab = overlapping.open()
  expect census_rows(tab) == ["Tower 0 1 0", "1 1 0 1"]
  tab.click("Ink")
  buds = edges_of(path_of(tab, ".penwork path:last-child"))
  expect unmatched_edges(buds, axis: 0) == []

  outline = "M0 600L120 600L120 660L264 720L264 732L180 900L132 960L60 960L60 1020M60 960L0 960"
  feet = "M0 600L0 660"
  courses = "M-120 660L120 660M-264 720L264 720"
  outer_rib = "M87 600L87 660L151.8 720L151.8 732L114 900L92.4 960"
  inner_rib = "M33 600L33 660L0 690.56M0 873.33L6 900L27.6 960"
  expect buds.filter(((from, to)) => from.0 >= 0 or to.0 > 0)
    == edges_of(outline + feet + courses + outer_rib + inner_rib)
}

// A printout of Stone is painted in the same way, and so is Ink while a change is under way.
test "in stone, the right bud stops at the center line" {
  tab = overlapping.open()
  expect tab.count(css(".spire")) == 3 and tab.count(css("[clip-path]")) == 1
  expect tab.attribute(css(".stonework > :last-child"), "clip-path") == "url(#right-half)"
  expect tab.attribute(css("[clip-path] > .spire"), "transform") == "translate(60 600) scale(0.6)"
  expect tab.attribute(css("#right-half rect"), "x") == "0"
}

test "in ink, a slope hides a leaning bud's base, but the front bud shows whole" {
  tab = Link {
    corners: [(200, 0), (200, 200), (160, 220), (160, 600), (0, 1000)],
    generations: 1,
    is_carved: false,
  }.open()

  tab.type("Lean", "75")
  expect spire_count(tab) == "4 spires"
  tab.click("Ink")

  right = "M200 200L200 280L184 288L184 440L160 500"
  left = "M-200 200L-200 280L-184 288L-184 440L-160 500"
  front = "M80 200L80 280L64 288L64 440L0 600L-64 440L-64 288L-80 280L-80 200L80 200"
  expect edges_of(path_of(tab, ".penwork path:last-child")) == edges_of(right + left + front)
}

// The middle of each spire's base and its tip, as Stone shows them. Its scale has to be the same
// both ways, or its lines would be thicker across than up.
fn spires_in_stone(tab: BrowserTab) -> List<(Point, Point)> {
  List.filled_by(tab.count(css(".spire")), i => {
    coat = ".stonework > :nth-child({i + 1})"
    spire = ":is({coat}.spire, {coat} > .spire)"
    transform = tab.attribute(css(spire), "transform") else ""
    numbers = transform.replace("translate(", "").replace(") scale(", " ").replace(")", "")
    [x, y, scale] =
      numbers.split(' ').list().filter_map(it => it.to_float()) else panic("{transform}")
    shape = shape_used(tab, "{spire} > use:first-child")
    top = F64(edges_of(shape).map(((a, b)) => max(a.1, b.1)).max() else 0) / 100.0
    (Point { x, y }, Point { x, y: (y + top * scale).round_to(6) })
  })
}

fn upright(x: F64, base: F64, tip: F64) -> (Point, Point) {
  (Point { x, y: base }, Point { x, y: tip })
}

// Shapes with the number 0 are those at the full Bud height.
test "in stone, buds are stretched from their bases, and carry their own buds up" {
  tab = Link { ..two_steps, generations: 2, largest_bud: 30, bud_height: 150 }.open()
  spires = spires_in_stone(tab)
  expect spires.size == 34 and spires[0] == upright(0.0, 0.0, 1000.0)
  expect spires.has(upright(140.0, 200.0, 650.0)) and spires.has(upright(182.0, 290.0, 425.0))
  expect path_of(tab, "#outline-0").starts_with("M200 0L200 300L80 300L80 750L40 750L0 1500")
  expect path_of(tab, "#carving-0").starts_with("M-80 300L80 300M-40 750L40 750M90 0L90 300")
  expect tab.count(css(`.carving[href="#carving-0"]`)) == 6 + 9
  expect shape_used(tab, ".generation-0 > .carving").starts_with("M-80 200L80 200M-40 500L40 500")
}

test "a bud stops short of its parent's height, and the others get the full Bud height" {
  tab = large_buds.open()
  expect tab.value("Bud height") == "200" and bud_labels(tab) == ["60%", "30%"]
  spires = spires_in_stone(tab)
  expect spire_count(tab) == "21 spires" and spires.has(upright(140.0, 200.0, 1196.0))
  expect spires.has(upright(224.0, 399.2, 1119.2)) and spires.has(upright(50.0, 500.0, 1100.0))

  tab.click("Copy link")
  expect tab.copied()?.ends_with("?tower={large_buds.code()}") == true
}

test "in ink and in a printout, a held-back bud and the buds on it have their tips in place" {
  tab = large_buds.open()
  tab.click("Ink")
  tab.set_printing(each(false, true))
  expect tab.attribute(css("#elevation"), "viewBox")?.contains(" -1236 ") == true
  expect path_of(tab, ".penwork path:nth-child(2)").contains("140 1196")
  expect path_of(tab, ".penwork path:nth-child(3)").contains("224 1119.2")
}

test "two buds are held back by different amounts, in stone and in ink" {
  tab = two_held_back.open()
  spires = spires_in_stone(tab)
  expect spires.size == 5
  expect spires.has(upright(140.0, 200.0, 1196.0)) and spires.has(upright(75.0, 500.0, 1495.5))

  tab.click("Ink")
  buds = path_of(tab, ".penwork path:last-child")
  expect buds.contains("L140 1196L") and buds.contains("L75 1495.5L")
}

test "a bud stops at the highest whole percent that leaves it shorter than its parent" {
  tab = large_buds.open()
  (slider, amount, tip) = each(
    ("Bud height", 167, 1196.0),
    ("Bud height", 166, 1196.0),
    ("Bud height", 165, 1190.0),
    ("Largest bud", 50, 1195.0),
    ("Largest bud", 49, 1180.0),
  )
  tab.type(slider, "{amount}")
  expect spires_in_stone(tab).has(upright(140.0, 200.0, tip))
}

test "a stretched bud's slope still buds, though it's now steeper than is allowed" {
  tab = Link {
    corners: [(200, 0), (200, 200), (80, 260), (80, 500), (0, 1000)],
    generations: 2,
    largest_bud: 30,
    bud_height: 200,
  }.open()

  spires = spires_in_stone(tab)
  expect spires.size == 13 and spire_count(tab) == "13 spires"
  expect spires.has(upright(140.0, 200.0, 800.0)) and spires.has(upright(182.0, 320.0, 500.0))
}

test "a correction is pointed out where it is on the stretched buds" {
  tab = Link { ..two_steps, generations: 1, largest_bud: 30, bud_height: 150 }.open()
  begin_drawing(tab, [(120, 312), (120, 488)])
  expect shape_used(tab, ".generation-0 > .fresh") == "M120 312L120 488M-120 312L-120 488"
  expect path_of(tab, "#fresh-0") == "M120 468L120 732M-120 468L-120 732"
  expect tab.count(css(`.generation-1 > [href="#fresh-0"]`)) == 6
}

test "the frame takes in the tip of a stretched bud, in stone and in ink" {
  set_time_limit(120s)
  tab = tall_leaning_buds.open()
  spires = spires_in_stone(tab)
  expect spires.size == 532 and spires.has(upright(80.8, 500.0, 1133.6))
  expect spires.all(((_, tip)) => tip.y <= 1133.6)
  expect tab.attribute(css("#elevation"), "viewBox")?.starts_with("-380 -1173.6") == true

  tab.click("Ink")
  expect path_of(tab, ".penwork path:nth-child(2)").contains("L80.8 1133.6")
}

test "a printout of stone or ink takes in the tip of a stretched bud" {
  set_time_limit(120s)
  tab = tall_leaning_buds.open()
  (button, work) = each(("Stone", ".stonework"), ("Ink", ".penwork"))
  tab.click(button)
  tab.set_printing(true)
  (drawn, stage) = (tab.bounding_box(css(work)), tab.bounding_box(css(".stage")))
  expect stage.y < drawn.y and drawn.y + drawn.height < stage.y + stage.height
}
