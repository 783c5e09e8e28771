import test_tabs { BrowserTab, css, open_tab }
import ../drawing/lines { Point }
import ../links { Link, large_buds, tall_leaning_buds }
import ../rules/samples { Places }
import ../steps { Edge, draw, edges_of, open_two_steps, path_of, spire_count, unmatched_edges }

with test_tabs

// A block that's 300 wide and 445 tall, with a bud of a fifth of that on each half of its roof.
// That makes 534 in all, which is drawn at half a millimeter to the unit on A4.
fn open_block() -> BrowserTab {
  tab = open_two_steps()
  draw(tab, [(150, 0), (150, 445), (0, 445)])
  tab.type("Generations", "1")
  tab.type("Largest bud", "20")
  tab.click("Buds on the front too")
  tab.click("Courses and ribs")
  tab.click("Plot")
  tab
}

fn values_of(attribute: Str, svg: Str) -> List<Text> {
  svg.split_text(" {attribute}=\"").list()[1..].map(rest => "{rest.cut('"').0}")
}

// The file from the dialog that's open.
fn downloaded(tab: BrowserTab) -> Text {
  tab.click("Download SVG")
  tab.downloads().last()?.text() else panic("nothing was downloaded")
}

fn layers_of(svg: Str) -> List<List<Edge>> {
  svg.split_text("<g ").list()[1..].map(layer => edges_of(values_of("d", layer).join("")))
}

fn plotted_layers(tab: BrowserTab) -> List<List<Edge>> {
  tab.click("Plot")
  layers_of(downloaded(tab))
}

test "the file has each line that can be seen, in millimeters, and none under the buds" {
  tab = open_block()
  expect tab.texts(css("#plot-totals")) == ["4 strokes, 1.0 m of line"]
  previewed = path_of(tab, "dialog path:first-child") + path_of(tab, "dialog path:last-child")

  svg = downloaded(tab)
  expect values_of("d", svg) == [
    "M52.5 59.5L30 59.5L30 282L180 282L180 59.5L157.5 59.5",
    "M127.5 59.5L105 59.5L82.5 59.5",
    "M157.5 59.5L157.5 15L142.5 15L127.5 15L127.5 59.5L157.5 59.5",
    "M52.5 59.5L82.5 59.5L82.5 15L67.5 15L52.5 15L52.5 59.5",
  ]
  expect values_of("d", svg).join("") == previewed
  expect svg.contains(`width="210mm" height="297mm" viewBox="0 0 210 297"`)
  expect values_of("inkscape:label", svg) == ["1 Tower", "2 Generation 1"]
  expect values_of("fill", svg) == ["none"] and values_of("stroke", svg) == ["#1f1a17", "#1f1a17"]
}

test "the paper and the colors reach the file, and are kept when the dialog is canceled" {
  tab = open_block()
  tab.type("Paper", "A3")
  tab.click("A color for each generation")
  tab.click("Cancel")
  expect tab.downloads().is_empty()

  tab.click("Plot")
  expect tab.texts(css("#plot-totals")) == ["4 strokes, 1.4 m of line"]
  svg = downloaded(tab)
  expect values_of("width", svg) == ["297mm"] and values_of("stroke", svg) == ["#1f1a17", "#b4381f"]
}

test "on US Letter, the drawing is centered between the top and bottom margins" {
  tab = open_block()
  tab.type("Paper", "US Letter")
  expect tab.texts(css("#plot-totals")) == ["4 strokes, 0.9 m of line"]
  svg = downloaded(tab)
  expect svg.contains(`width="215.9mm" height="279.4mm"`)

  [tower, buds] = layers_of(svg) else panic("there are two generations")
  expect tower.has(((3789, 26440), (17801, 26440)))
  expect buds.map(((a, b)) => min(a.1, b.1)).min() == 1500
}

test "each of five generations has a layer with its own name and color" {
  corners: Places = [(100, 0), (200, 200), (80, 200), (0, 1000)]
  tab = Link {
    corners,
    generations: 4,
    largest_bud: 60,
    has_front_buds: false,
    is_carved: false,
  }.open()

  expect spire_count(tab) == "31 spires"
  tab.click("Plot")
  tab.click("A color for each generation")
  svg = downloaded(tab)
  expect values_of("inkscape:label", svg)
    == ["1 Tower", "2 Generation 1", "3 Generation 2", "4 Generation 3", "5 Generation 4"]
  expect values_of("stroke", svg) == ["#1f1a17", "#b4381f", "#1f4e9c", "#b97800", "#2c7a3f"]
}

test "the README's example gives 40 spires on four layers, though the hand is a little off" {
  tab = open_tab("/")
  tab.click("Bare")
  expect spire_count(tab) == "1 spire"
  draw(tab, each([(143, 500), (0, 500)], [(135, 540), (6, 530)], [(160, 450), (-8, 455)]))
  expect spire_count(tab) == "40 spires"
  tab.click("Ink")
  expect plotted_layers(tab).size == 4 and tab.downloads()[0].name == "spires-upon-spires.svg"
}

// Four wide, jagged tiers on a tiny foot make 1 + 12 + 144 + 1,728 spires that nearly all overlap.
test "a crowded cluster with nearly the most corners is plotted within the margins" {
  set_time_limit(120s)
  var corners: Places = [(10, 0)]
  for tier in 0..4 {
    for i in 0..72 {
      corners.push((20 + i * 4 + i % 2 * 6, tier * 240 + 3 * i + 3))
    }

    corners.push((10, tier * 240 + 220))
  }

  tab = Link { corners: corners + [(0, 1000)], largest_bud: 60 }.open()
  expect spire_count(tab) == "1,885 spires"
  tab.click("Plot")
  svg = downloaded(tab)
  expect values_of("viewBox", svg) == ["0 0 210 297"]
  for path in values_of("d", svg) {
    for point in path[1..].split('L') {
      (x, y) = point.cut(' ')
      expect 15.0 <= (x.to_float() else 0.0) <= 195.0 and 15.0 <= (y?.to_float() else 0.0) <= 282.0
    }
  }
}

test "each layer of the file is its own mirror image, though buds cross the center line" {
  set_time_limit(120s)
  tab = open_tab("/")
  tab.click("Lotus")
  tab.type("Largest bud", "60")
  tab.type("Generations", "4")
  expect spire_count(tab) == "763 spires"

  layers = plotted_layers(tab)
  expect layers.map(layer => Int(unmatched_edges(layer, axis: 105).size)) == [0, 0, 0, 0, 0]
  expect layers.all(layer => not layer.is_empty())
}

const narrow_step = Link {
  corners: [(200, 0), (200, 200), (160, 200), (160, 600), (0, 1000)],
  generations: 1,
  has_front_buds: false,
  is_carved: false,
}

// The tower is 1,000 tall, so on A4 a unit is 0.267 mm, and its foot is at (105, 282).
test "a leaning bud is plotted only outside the tower, which keeps its whole outline" {
  tab = narrow_step.open()
  tab.type("Lean", "75")
  expect spire_count(tab) == "3 spires"
  tab.click("Ink")
  expect edges_of(path_of(tab, ".penwork path:last-child")) == edges_of(
    "M200 200L200 280L184 280L184 440L160 500M-200 200L-200 280L-184 280L-184 440L-160 500"
  )

  tower = "M158.4 282L158.4 228.6L147.72 228.6L147.72 121.8L105 15"
    + "L62.28 121.8L62.28 228.6L51.6 228.6L51.6 282L158.4 282"
  buds = "M158.4 228.6L158.4 207.24L154.13 207.24L154.13 164.52L147.72 148.5"
    + "M51.6 228.6L51.6 207.24L55.87 207.24L55.87 164.52L62.28 148.5"
  expect plotted_layers(tab) == [edges_of(tower), edges_of(buds)]
}

// The line and its mirror image, where they'd be on A4 in a drawing that's 1,000 tall.
fn both_on_a4(line: [(Int, Int)]) -> List<Edge> {
  halves = [1.0, -1.0].map(side => line.map(((x, y)) => {
    Point { x: 105.0 + side * 0.267 * F64(x), y: 282.0 - 0.267 * F64(y) }
  }))

  edges_of(path_data(halves))
}

test "a stretched bud is plotted where it clears the wall, and the tower is as it was" {
  leaning = Link { ..narrow_step, lean: 75 }
  tower = plotted_layers(leaning.open())[0]
  expect plotted_layers(Link { ..leaning, bud_height: 150 }.open())
    == [tower, both_on_a4([(200, 200), (200, 320), (184, 320), (184, 560), (120, 800), (104, 740)])]
  expect plotted_layers(Link { ..leaning, bud_height: 200 }.open())
    == [tower, both_on_a4([(200, 200), (200, 360), (184, 360), (184, 680), (120, 1000), (80, 800)])]
}

// The top buds' tips are 80.8 out and 1,133.6 up, and that height fills the 267 mm of A4.
test "buds that are stretched above the tower are plotted within the margins" {
  set_time_limit(120s)
  ends =
    plotted_layers(tall_leaning_buds.open()).flat_map(edges => edges.flat_map(((a, b)) => [a, b]))
  expect ends.all(((x, y)) => 1500 <= x <= 19500 and 1500 <= y <= 28200)
  expect ends.has((12403, 1500))
}

// The lower buds' tips, 140 out and 1,196 up, are the highest, and that fills the 267 mm of A4.
test "a bud that stops short of its parent's height is plotted so" {
  buds = plotted_layers(large_buds.open())[1]
  expect buds.any(((a, b)) => a == (13625, 1500) or b == (13625, 1500))
}
