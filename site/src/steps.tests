// What the page tests do, and read, again and again.
import test_tabs { BrowserTab, css, open_tab }
import ./rules/samples { two_steps_corners }

// How the pad shows an outline with these corners.
pub fn path_through(corners: [(Int, Int)]) -> Text {
  "M{corners.map(((x, y)) => "{x} {y}").join("L")}"
}

pub const two_steps_path = path_through(two_steps_corners)

// That and its mirror image, closed along the ground.
pub const two_steps_outline = "{two_steps_path}L-40 500L-80 500L-80 200L-200 200L-200 0L200 0"

pub fn point_on_pad(tab: BrowserTab, x: Int, y: Int) { tab.point_at(css("#pad"), F64(x), F64(-y)) }

// Leaves the pointer down at the end of the trail.
pub fn begin_drawing(tab: BrowserTab, trail: [(Int, Int)]) {
  for i, (x, y) in trail {
    point_on_pad(tab, x, y)
    if i == 0 { tab.pointer_down() }
  }
}

pub fn draw(tab: BrowserTab, trail: [(Int, Int)]) {
  begin_drawing(tab, trail)
  tab.pointer_up()
}

pub fn open_two_steps() -> BrowserTab {
  tab = open_tab("/")
  tab.click("Bare")
  tab.type("Lean", "0")
  draw(tab, two_steps_corners)
  tab
}

pub fn path_of(tab: BrowserTab, selector: Str) -> Text {
  tab.attribute(css(selector), "d") else panic("that isn't a path")
}

pub fn profile_on(tab: BrowserTab) -> Text { path_of(tab, "#profile") }

// The path that this `use` element of the elevation draws.
pub fn shape_used(tab: BrowserTab, selector: Str) -> Text {
  path_of(tab, tab.attribute(css(selector), "href") else panic("that uses no shape"))
}

// The main tower's outline, as Stone shows it.
pub fn tower_outline(tab: BrowserTab) -> Text { shape_used(tab, ".generation-0 > use:first-child") }

// The heading over the table of counts, such as "61 spires".
pub fn spire_count(tab: BrowserTab) -> Text {
  [heading] = tab.texts(css(".census h2")) else panic("the census has one heading")
  heading
}

pub fn census_rows(tab: BrowserTab) -> List<Text> { tab.texts(css(".census tbody tr")) }

// What the pad says by each ledge that has a bud, from the ground up.
pub fn bud_labels(tab: BrowserTab) -> List<Text> { tab.texts(css("#pad .size")) }

pub fn angle_shown(tab: BrowserTab) -> Int {
  tab.value("Steepest ledge").to_int() else panic("a slider holds a number")
}

// A straight piece of a path, in hundredths. Its ends are in order, whichever way it was drawn.
pub type Edge = ((Int, Int), (Int, Int))

fn edge_between(a: (Int, Int), b: (Int, Int)) -> Edge {
  if a < b { (a, b) } else { (b, a) }
}

fn hundredths(number: Str?) -> Int {
  ((number?.to_float() else panic("that isn't a number")) * 100.0).round().to_int()
    else panic("nor that")
}

pub fn edges_of(path: Str) -> List<Edge> {
  var edges = List<Edge>()
  for line in path.split('M').list()[1..] {
    points = line.split('L').list().map(point => {
      (x, y) = point.cut(' ')
      (hundredths(x), hundredths(y))
    })

    for i in 1..points.size { edges.push(edge_between(points[i - 1], points[i])) }
  }

  edges.sorted()
}

// The edges that have no mirror image across the upright line at `axis`.
pub fn unmatched_edges(edges: [Edge], axis: Int) -> List<Edge> {
  images =
    Set.of(edges.map(((a, b)) => edge_between((200 * axis - a.0, a.1), (200 * axis - b.0, b.1))))
  edges.filter(edge => not images.has(edge))
}
