import test_tabs { css, open_tab, wait }
import ../steps { begin_drawing, open_two_steps, path_of }

with test_tabs

test "in ink, the tower's lines stop at the buds' bases, and follow a correction" {
  tab = open_two_steps()
  tab.type("Largest bud", "20")
  tab.click("Buds on the front too")
  tab.click("Courses and ribs")
  tab.click("Ink")
  tower = ".penwork path:first-child"
  expect path_of(tab, tower)
    .starts_with("M200 0L200 200L180 200M100 200L80 200L80 500M40 500L0 1000")

  begin_drawing(tab, [(240, 50), (240, 100)])
  expect tab.count(css(".penwork")) == 0 and path_of(tab, "#outline").contains("L240 50L240 100")
  tab.pointer_up()
  expect tab.count(css(".spire")) == 0
    and path_of(tab, tower).starts_with("M200 0L200 38L240 50L240 100")
}

test "a printout has only the elevation, and all of it even after zooming in" {
  tab = open_tab("/")
  tab.click("Zoom in")
  wait(1s)
  expect tab.bounding_box(css("#elevation")).width > 1.9 * tab.bounding_box(css(".stage")).width
  expect tab.is_visible(css("#pad")) and tab.is_visible("Ink") and tab.is_visible("Plot")

  tab.set_printing(true)
  expect not (tab.is_visible(css("#pad")) or tab.is_visible("Ink") or tab.is_visible("Plot"))
  expect tab.bounding_box(css("#elevation")) == tab.bounding_box(css(".stage"))
}
