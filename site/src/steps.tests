// What the page tests do, and read, again and again.
import test_tabs { BrowserTab, css, open_tab }

// The tower of samples.two_steps, as it's drawn and as the pad then shows it.
pub const two_steps: List<(Int, Int)> = [
  (200, 0), (200, 200), (80, 200), (80, 500), (40, 500), (0, 1000),
]

pub const two_steps_path = "M200 0L200 200L80 200L80 500L40 500L0 1000"

pub fn point_on_pad(tab: BrowserTab, x: Int, y: Int) { tab.point_at(css("#pad"), F64(x), F64(-y)) }

// Leaves the pointer down at the end of the trail.
pub fn begin_drawing(tab: BrowserTab, trail: [(Int, Int)]) {
  for i, (x, y) in trail {
    point_on_pad(tab, x, y)
    if i == 0 { tab.pointer_down() }
  }
}

pub fn draw(tab: BrowserTab, trail: [(Int, Int)]) {
  begin_drawing(tab, trail)
  tab.pointer_up()
}

pub fn open_two_steps() -> BrowserTab {
  tab = open_tab("/")
  tab.click("Bare")
  draw(tab, two_steps)
  tab
}

pub fn path_of(tab: BrowserTab, selector: Str) -> Text {
  tab.attribute(css(selector), "d") else panic("that isn't a path")
}

pub fn profile_on(tab: BrowserTab) -> Text { path_of(tab, "#profile") }
