import test_tabs { BrowserTab, css }
import ./links { Link }
import ./rules/samples { Places }
import ./steps { begin_drawing, bud_labels, draw, open_two_steps, profile_on, two_steps_path }

with test_tabs

fn open_corners() -> BrowserTab {
  tab = open_two_steps()
  tab.click("Corners")
  tab
}

fn open_corners_of(corners: Places) -> BrowserTab {
  tab = Link { corners, generations: 0 }.open()
  tab.click("Corners")
  tab
}

test "a corner follows a drag on either half, and its ledge's bud grows" {
  tab = open_corners()
  side = each(1, -1)
  draw(tab, [(205 * side, 195), (245 * side, 195)])
  expect profile_on(tab) == "M200 0L240 200L80 200L80 500L40 500L0 1000"
  expect bud_labels(tab) == ["40%", "10%"]
  expect tab.attribute(css(".picked"), "cx") == "240"
    and tab.attribute(css(".picked"), "cy") == "200"
}

test "a corner on the center line can be pulled out by the left side of its handle" {
  tab = open_corners_of([(200, 0), (0, 500), (0, 900)])
  draw(tab, [(-3, 500), (97, 500)])
  expect profile_on(tab) == "M200 0L100 500L0 900"
}

test "whatever is held by the center line follows the pointer, from either half to either half" {
  set_time_limit(120s)
  corner = each(0, 4, 10)
  tab = open_corners_of([(200, 0), (corner, 300), (0, 500), (0, 900)])
  for from in [-1, 1] {
    for to in [-100, 100] {
      draw(tab, [(from * (corner + 2), 300), (to + from * 2, 300)])
      expect profile_on(tab) == "M200 0L100 300L0 500L0 900"
      tab.click("Undo")

      draw(tab, [(from * corner, 700), (to, 700)])
      expect profile_on(tab) == "M200 0L{corner} 300L0 500L100 700L0 900"
      tab.click("Undo")
    }
  }
}

test "a corner from further out stops at the center line" {
  tab = open_corners()
  draw(tab, [(40, 500), (-100, 500)])
  expect profile_on(tab) == "M200 0L200 200L80 200L80 500L0 500L0 1000"
}

test "dragging an edge adds a corner, which the button removes" {
  tab = open_corners()
  expect tab.is_disabled("Remove corner")
  draw(tab, [(80, 350), (120, 360)])
  expect profile_on(tab) == "M200 0L200 200L80 200L120 360L80 500L40 500L0 1000"
  tab.click("Remove corner")
  expect profile_on(tab) == two_steps_path
}

test "a corner that's dragged to the ground is part of the base that has to fit" {
  tab = open_corners()
  draw(tab, [(200, 0), (10, 0)])
  expect bud_labels(tab) == ["40%", "40%"]
  draw(tab, [(105, 100), (200, 0)])
  expect profile_on(tab) == "M10 0L200 1L200 200L80 200L80 500L40 500L0 1000"
  expect bud_labels(tab) == ["30%", "10%"]
}

test "the keys pick, move, add and remove corners, but can't remove the foot" {
  tab = open_corners()
  tab.focus(css("#pad"))
  for key in ["pageup", "delete", "shift+left", "enter", "up", "pageup", "delete"] {
    tab.press(key)
  }

  expect profile_on(tab) == "M180 0L190 104L80 200L80 500L40 500L0 1000"
}

// A tower of three corners, with the middle one picked.
fn open_bend() -> BrowserTab {
  tab = open_corners_of([(200, 0), (100, 300), (0, 900)])
  for _ in 0..2 { tab.press_in(css("#pad"), "pageup") }

  tab
}

test "the keys can put a corner wherever a mouse can, down to one unit each way" {
  tab = open_bend()
  for (key, x, y) in [("left", 99, 300), ("up", 99, 301), ("right", 100, 301), ("down", 100, 300)] {
    tab.press("alt+{key}")
    expect profile_on(tab) == "M200 0L{x} {y}L0 900"
  }
}

test "each press of an arrow key is a step for Undo, which holds 200" {
  set_time_limit(120s)
  tab = open_bend()
  for _ in 0..205 { tab.press("alt+up") }

  expect profile_on(tab) == "M200 0L100 505L0 900"
  for _ in 0..199 { tab.press("ctrl+z") }

  tab.click("Undo")
  expect profile_on(tab) == "M200 0L100 305L0 900" and tab.is_disabled("Undo")
}

test "the keys can't remove the tip, and add a corner below it" {
  tab = open_bend()
  tab.press("pageup")
  tab.press("backspace")
  expect profile_on(tab) == "M200 0L100 300L0 900"
  tab.press("enter")
  expect profile_on(tab) == "M200 0L100 300L50 600L0 900"
  tab.press("pagedown")
  tab.press("backspace")
  expect profile_on(tab) == "M200 0L50 600L0 900"
}

test "keys do nothing in the middle of a drag" {
  tab = open_corners()
  begin_drawing(tab, [(20, 750), (60, 750)])
  tab.press("delete")
  tab.pointer_up()
  expect profile_on(tab) == "M200 0L200 200L80 200L80 500L40 500L60 750L0 1000"
}

test "a picked corner is let go when the tower no longer has it" {
  tab = open_corners()
  tab.click("Sekhari")
  draw(tab, [(166, 592)])
  expect tab.count(css(".handle.picked")) == 1
  tab.click("Undo")
  tab.press_in(css("#pad"), "left")
  expect tab.count(css(".handle.picked")) == 0 and profile_on(tab) == two_steps_path
}
