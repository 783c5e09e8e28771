import test_tabs { BrowserTab, css, open_tab }
import ../steps { open_two_steps, profile_on, two_steps_path }

with test_tabs

const cone_link = "/?tower=1.3.10.40.30.1.1.200.0.0.900"
const cone_outline = "M200 0L0 900L-200 0L200 0"
const two_steps_outline = "{two_steps_path}L-40 500L-80 500L-80 200L-200 200L-200 0L200 0"

fn earlier(index: Int) -> Text { css(".earlier button:nth-child({index + 1})") }

fn outlines_listed(tab: BrowserTab) -> List<Text> {
  List.filled_by(tab.count(css(".earlier button")), i => {
    tab.attribute(css(".earlier button:nth-child({i + 1}) path"), "d") else ""
  })
}

// The steepest ledge of each listed tower, as its name gives it.
fn angles_listed(tab: BrowserTab) -> List<Int> {
  List.filled_by(tab.count(css(".earlier button")), i => {
    tab.name_of(earlier(i)).cut_text("°").0.cut_last(' ').1?.to_int() else panic("it has no angle")
  })
}

test "a tower outlasts picking others and a reload, and comes back as one step" {
  tab = open_two_steps()
  tab.type("Generations", "2")
  tab.click("Lotus")
  tab.click("Pidha")
  tab.reload()
  expect outlines_listed(tab) == [two_steps_outline]

  if each(true, false) { tab.click(earlier(0)) } else { tab.press_in(earlier(0), "enter") }
  expect profile_on(tab) == two_steps_path and tab.value("Generations") == "2"
  expect outlines_listed(tab) == [two_steps_outline]
  tab.click("Undo")
  expect tab.texts(css(".presets [aria-pressed=true]")) == ["Pidha"]
  expect tab.texts(css(".amount")) == ["3", "10–22%", "30°"]
}

test "changing a link's tower lists the kept one, in every tab" {
  tab = open_two_steps()
  other = open_tab(cone_link)
  expect not tab.is_visible("Earlier towers") and not other.is_visible("Earlier towers")

  other.type("Steepest ledge", "45")
  other.type("Steepest ledge", "50")
  for either in [tab, other] {
    expect either.is_visible("Earlier towers") and outlines_listed(either) == [two_steps_outline]
  }

  tab.click(earlier(0))
  expect profile_on(tab) == two_steps_path
  expect outlines_listed(tab) == [cone_outline, two_steps_outline]
  expect angles_listed(tab) == [50, 30]
}

test "picking a tower while looking at a link lists the kept one, and not the link's" {
  tab = open_two_steps()
  tab.visit(cone_link)
  tab.click("Dravida")
  expect outlines_listed(tab) == [two_steps_outline]
}

fn list_bare_at(tab: BrowserTab, degrees: Int) {
  tab.type("Steepest ledge", "{degrees}")
  tab.click("Bare")
}

test "the list holds the latest twelve, and says so, and one that's there moves to its head" {
  tab = open_tab("/")
  tab.click("Bare")
  for degrees in 1..=13 { list_bare_at(tab, degrees) }

  expect angles_listed(tab) == [13, 12, 11, 10, 9, 8, 7, 6, 5, 4, 3, 2]
  expect tab.is_visible("This list holds twelve. A thirteenth pushes out the last.")
  list_bare_at(tab, 5)
  expect angles_listed(tab) == [5, 13, 12, 11, 10, 9, 8, 7, 6, 4, 3, 2]
}
