import random
import test_tabs { BrowserTab, css, open_blank_tab, open_tab }
import ../links { Link, cone, cone_at, saved_cone, three_steps }
import ../rules/code { decode }
import ../steps {
  angle_shown, open_two_steps, profile_on, spire_count, two_steps_outline, two_steps_path,
}

with test_tabs

const cone_outline = "M200 0L0 900L-200 0L200 0"

fn earlier(index: Int) -> Text { css(".earlier button:nth-child({index + 1})") }

fn outlines_listed(tab: BrowserTab) -> List<Text> {
  List.filled_by(tab.count(css(".earlier button")), i => {
    tab.attribute(css(".earlier button:nth-child({i + 1}) path"), "d") else ""
  })
}

// The steepest ledge of each listed tower, as its name gives it.
fn angles_listed(tab: BrowserTab) -> List<Int> {
  List.filled_by(tab.count(css(".earlier button")), i => {
    tab.name_of(earlier(i)).cut_text("°").0.cut_last(' ').1?.to_int() else panic("it has no angle")
  })
}

fn angle_kept(tab: BrowserTab) -> Int {
  code = tab.stored(:local, "tower") else panic("no tower is kept")
  decode(code.replace("\"", ""))?.settings.steepest_slope else panic("that isn't a tower")
}

// This is all that the page saved before it had a list.
fn open_own_cone(degrees: Int) -> BrowserTab {
  tab = open_blank_tab()
  tab.store(:local, "tower", saved_cone(degrees))
  tab.visit("/")
  tab
}

test "a tower outlasts picking others and a reload, and comes back as one step" {
  tab = open_two_steps()
  tab.type("Generations", "2")
  tab.click("Lotus")
  tab.click("Pidha")
  tab.reload()
  expect outlines_listed(tab) == [two_steps_outline]

  if each(true, false) { tab.click(earlier(0)) } else { tab.press_in(earlier(0), "enter") }
  expect profile_on(tab) == two_steps_path and tab.value("Generations") == "2"
  expect outlines_listed(tab) == [two_steps_outline]
  tab.click("Undo")
  expect tab.texts(css(".presets [aria-pressed=true]")) == ["Pidha"]
  expect tab.texts(css(".amount")) == ["3", "10–22%", "100%", "0%", "30°"]
}

test "changing a link's tower lists the kept one, in every tab" {
  tab = open_two_steps()
  other = cone.open()
  expect not tab.is_visible("Earlier towers") and not other.is_visible("Earlier towers")

  other.type("Steepest ledge", "45")
  other.type("Steepest ledge", "50")
  for either in [tab, other] {
    expect either.is_visible("Earlier towers") and outlines_listed(either) == [two_steps_outline]
  }

  tab.click(earlier(0))
  expect profile_on(tab) == two_steps_path
  expect outlines_listed(tab) == [cone_outline, two_steps_outline]
  expect angles_listed(tab) == [50, 30]
}

test "picking a tower while looking at a link lists the kept one, and not the link's" {
  tab = open_two_steps()
  tab.visit(cone.address())
  tab.click("Dravida")
  expect outlines_listed(tab) == [two_steps_outline]
}

test "towers that differ only in Lean are listed apart, and a link carries it" {
  set_time_limit(120s)
  tab = three_steps.open()
  tab.type("Lean", "70")
  tab.click("Lotus")
  tab.click(earlier(0))
  tab.type("Lean", "80")
  tab.click("Bare")
  tab.reload()
  expect tab.value("Lean") == "75" and tab.count(css(".earlier button")) == 2
  for i, lean in [80, 70] {
    expect tab.name_of(earlier(i))
      == "Earlier tower {i + 1}: 3 generations, buds of 10–40%, bud height of 100%, "
        + "lean of {lean}%, ledges up to 30°, front buds, courses and ribs"
  }

  tab.click(earlier(0))
  friend = open_tab(copy_link(tab), browser: "friend")
  expect friend.value("Lean") == "80" and spire_count(friend) == "532 spires"
}

test "a save and a list from before there was a Lean open with 0" {
  tab = open_own_cone(45)
  tab.store(:local, "earlier-towers", "\{\"codes\":[{saved_cone(7)}]}")
  expect tab.value("Lean") == "0"
  tab.type("Lean", "60")
  tab.click(earlier(0))
  expect angle_shown(tab) == 7 and tab.value("Lean") == "0"
}

fn copy_link(tab: BrowserTab) -> Text {
  tab.click("Copy link")
  "/?{(tab.copied() else "").cut('?').1 else ""}"
}

test "towers that differ only in Bud height are listed apart, and a link carries it" {
  set_time_limit(120s)
  tab = three_steps.open()
  tab.type("Bud height", "120")
  tab.click("Lotus")
  expect tab.value("Bud height") == "100"
  tab.click(earlier(0))
  tab.type("Bud height", "140")
  tab.click("Bare")
  tab.reload()
  outlines = outlines_listed(tab)
  expect outlines.size == 2 and outlines[0] == outlines[1]
  for i, height in [140, 120] {
    expect tab.name_of(earlier(i)).contains(", bud height of {height}%, ")
  }

  tab.click(earlier(0))
  friend = open_tab(copy_link(tab), browser: "friend")
  expect friend.value("Bud height") == "140" and friend.value("Lean") == "0"
  friend.type("Bud height", "100")
  expect copy_link(friend) == three_steps.address()
}

test "a save and a list from before there was a Bud height open with 100%" {
  tab = open_own_cone(45)
  leaning = Link { ..cone_at(7), lean: 60 }
  tab.store(:local, "earlier-towers", "\{\"codes\":[\"{leaning.code()}\"]}")
  expect tab.value("Bud height") == "100"
  tab.type("Bud height", "160")
  tab.click(earlier(0))
  expect tab.value("Lean") == "60" and tab.value("Bud height") == "100"
}

fn list_bare_at(tab: BrowserTab, degrees: Int) {
  tab.type("Steepest ledge", "{degrees}")
  tab.click("Bare")
}

test "the list holds the latest twelve, and says so, and one that's there moves to its head" {
  tab = open_tab("/")
  tab.click("Bare")
  for degrees in 1..=13 { list_bare_at(tab, degrees) }

  expect angles_listed(tab) == [13, 12, 11, 10, 9, 8, 7, 6, 5, 4, 3, 2]
  expect tab.is_visible("This list holds twelve. A thirteenth pushes out the last.")
  list_bare_at(tab, 5)
  expect angles_listed(tab) == [5, 13, 12, 11, 10, 9, 8, 7, 6, 4, 3, 2]
}

test "the last tower is spared if it's the one that was picked, and keeps the focus" {
  tab = open_own_cone(45)
  tab.click("Bare")
  for degrees in 1..=11 { list_bare_at(tab, degrees) }

  tab.type("Steepest ledge", "12")
  tab.press_in(earlier(11), "space")
  expect angle_shown(tab) == 45 and tab.is_focused(earlier(11))
  expect angles_listed(tab) == [12, 11, 10, 9, 8, 7, 6, 5, 4, 3, 2, 45]

  tab.type("Steepest ledge", "13")
  tab.press_in(earlier(0), "space")
  expect angle_shown(tab) == 12 and tab.is_focused(earlier(1))
  expect angles_listed(tab) == [13, 12, 11, 10, 9, 8, 7, 6, 5, 4, 3, 2]
}

test "the kept tower is listed even if a link's is changed into it on the way" {
  tab = open_own_cone(31)
  tab.visit(cone.address())
  tab.type("Steepest ledge", "31")
  tab.type("Steepest ledge", "32")
  expect angles_listed(tab) == [31]
}

test "picking the tower that a link shows keeps it, and picking the kept one does nothing" {
  tab = open_own_cone(30)
  tab.click("Bare")
  tab.type("Steepest ledge", "5")
  tab.visit(cone.address())
  tab.click(earlier(0))
  expect angle_kept(tab) == 30 and angles_listed(tab) == [5, 30]

  tab.click(earlier(1))
  expect angles_listed(tab) == [5, 30]
  tab.click("Undo")
  expect angle_shown(tab) == 5
}

test "a list that can't be read is set aside, and not written over" {
  tab = open_own_cone(45)
  codes = each(`"1.3.10"`, `"1.3`, "{saved_cone(1)},{saved_cone(1)}")
  unreadable = "\{\"codes\":[{codes}]}"
  tab.store(:local, "earlier-towers", unreadable)
  tab.click("Bare")
  expect angles_listed(tab) == [45] and tab.stored(:local, "earlier-towers.unread") == unreadable
}

type Move = pick_bare | pick_earlier | open_link | slide | undo | redo | reload

// The towers are told apart by their steepest ledge. Only Bare has 30°, and each link or slide has
// an angle that there hasn't been before.
test "whatever is done in two tabs, the list has just the towers that were replaced" {
  set_time_limit(120s)
  var dice = random.new(each(0..8))
  tabs = [open_own_cone(45), cone_at(50).open()]
  var expected = List<Int>()
  for turn in 0..30 {
    (tab, move) = (tabs[dice.below(2)], Move.all[dice.below(Move.all.size)])
    kept = angle_kept(tab)
    is_from_link = angle_shown(tab) != kept
    match move {
      :pick_bare => tab.click("Bare")
      :pick_earlier => {
        if expected.is_empty() { continue }
        place = dice.below(expected.size)
        tab.click(earlier(place))
        expect angle_shown(tab) == expected[place]
      }
      :open_link => tab.visit(cone_at(turn).address())
      :slide => tab.type("Steepest ledge", "{turn}")
      :undo => tab.press("ctrl+z")
      :redo => tab.press("ctrl+y")
      :reload => tab.reload()
    }

    is_replaced = match move {
      :pick_bare | :pick_earlier => is_from_link or angle_kept(tab) != kept
      :slide => is_from_link
      else => false
    }

    if is_replaced and kept != 30 { expected = [kept].list() + expected.filter(it => it != kept) }
    for either in tabs { expect angles_listed(either) == expected }
  }
}

test "a tab that slept through another's changes lists the tower that's kept now" {
  tab = open_own_cone(45)
  is_on_link = each(true, false)
  if is_on_link { tab.visit(cone.address()) }
  tab.store(:local, "tower", saved_cone(46), is_heard: false)
  tab.store(:local, "earlier-towers", "\{\"codes\":[{saved_cone(7)}]}", is_heard: false)
  if is_on_link { tab.type("Generations", "2") } else { tab.click("Bare") }
  expect angles_listed(tab) == [46, 7] and angle_shown(tab) == 30 and angle_kept(tab) == 30
}

test "the kept tower isn't saved over until there's room to list it" {
  tab = open_own_cone(45)
  tab.visit(cone.address())
  tab.set_storage_full(true)

  // These are shorter than the kept tower's code, so either would fit in its place.
  tab.type("Steepest ledge", "1")
  tab.type("Steepest ledge", "2")
  tab.click("Undo")
  expect angle_shown(tab) == 1 and angle_kept(tab) == 45

  tab.set_storage_full(false)
  tab.click("Redo")
  expect angle_kept(tab) == 45
  tab.type("Steepest ledge", "3")
  tab.reload()
  expect angle_kept(tab) == 3 and angles_listed(tab) == [45]
}

test "a tower that there was no room to save is still listed until the tab is closed" {
  tab = open_own_cone(5)
  tab.set_storage_full(true)
  tab.type("Steepest ledge", "45")
  tab.click("Bare")
  expect angle_shown(tab) == 30 and angles_listed(tab) == [45]
  tab.click("Undo")
  expect angle_shown(tab) == 45
}

test "an earlier tower's name gives its Bud height" {
  tab = Link { ..cone, bud_height: 120 }.open()
  tab.type("Lean", "5")
  tab.click("Bare")
  expect tab.name_of(earlier(0))
    == "Earlier tower 1: 3 generations, buds of 10–40%, bud height of 120%, lean of 5%, "
      + "ledges up to 30°, front buds, courses and ribs"
}
