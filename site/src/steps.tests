// What the page tests do, and read, again and again.
import test_tabs { BrowserTab, css, open_tab }

// The tower of samples.two_steps, as it's drawn and as the pad then shows it.
pub const two_steps: List<(Int, Int)> = [
  (200, 0), (200, 200), (80, 200), (80, 500), (40, 500), (0, 1000),
]

pub const two_steps_path = "M200 0L200 200L80 200L80 500L40 500L0 1000"

// The tower of samples.three_steps, in a link from before there was a Lean.
pub const three_steps_link = "/?tower=1.3.10.40.30.1.1.240.0.240.160.200.160.200.330.160.330.160.500.120.500.100.680.60.830.0.960"

// The same with a Lean of 75%, for `open_stretched`.
pub const leaning_three_steps =
  "75.3.10.40.30.1.1.240.0.240.160.200.160.200.330.160.330.160.500.120.500.100.680.60.830.0.960"

// For `open_stretched`, a tower that's 1,000 tall, with buds of 60% at 200 and of 30% at 500.
pub const large_buds = "0.2.10.60.30.0.0.100.0.200.200.80.200.80.500.20.500.0.1000"

// A tower with this Bud height, given its Lean and all that follows that in its code.
pub fn open_stretched(bud_height: Int, rest: Str) -> BrowserTab {
  open_tab("/?tower=3.{bud_height}.{rest}")
}

pub fn point_on_pad(tab: BrowserTab, x: Int, y: Int) { tab.point_at(css("#pad"), F64(x), F64(-y)) }

// Leaves the pointer down at the end of the trail.
pub fn begin_drawing(tab: BrowserTab, trail: [(Int, Int)]) {
  for i, (x, y) in trail {
    point_on_pad(tab, x, y)
    if i == 0 { tab.pointer_down() }
  }
}

pub fn draw(tab: BrowserTab, trail: [(Int, Int)]) {
  begin_drawing(tab, trail)
  tab.pointer_up()
}

pub fn open_two_steps() -> BrowserTab {
  tab = open_tab("/")
  tab.click("Bare")
  tab.type("Lean", "0")
  draw(tab, two_steps)
  tab
}

pub fn path_of(tab: BrowserTab, selector: Str) -> Text {
  tab.attribute(css(selector), "d") else panic("that isn't a path")
}

pub fn profile_on(tab: BrowserTab) -> Text { path_of(tab, "#profile") }

// A straight piece of a path, in hundredths. Its ends are in order, whichever way it was drawn.
pub type Edge = ((Int, Int), (Int, Int))

fn edge_between(a: (Int, Int), b: (Int, Int)) -> Edge {
  if a < b { (a, b) } else { (b, a) }
}

fn hundredths(number: Str?) -> Int {
  ((number?.to_float() else panic("that isn't a number")) * 100.0).round().to_int()
    else panic("nor that")
}

pub fn edges_of(path: Str) -> List<Edge> {
  var edges = List<Edge>()
  for line in path.split('M').list()[1..] {
    points = line.split('L').list().map(point => {
      (x, y) = point.cut(' ')
      (hundredths(x), hundredths(y))
    })

    for i in 1..points.size { edges.push(edge_between(points[i - 1], points[i])) }
  }

  edges.sorted()
}

// The path's edges that have no mirror image across the upright line at `axis`.
pub fn unmatched_edges(path: Str, axis: Int) -> List<Edge> {
  edges = edges_of(path)
  images =
    Set.of(edges.map(((a, b)) => edge_between((200 * axis - a.0, a.1), (200 * axis - b.0, b.1))))
  edges.filter(edge => not images.has(edge))
}
