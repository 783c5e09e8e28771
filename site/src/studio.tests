import test_tabs { css, open_blank_tab, open_tab }
import ./links { cone, saved_cone }
import ./steps {
  angle_shown, begin_drawing, draw, open_two_steps, point_on_pad, profile_on, two_steps_path,
}

with test_tabs

const cone_path = "M200 0L0 900"

test "the tower and its settings outlast a reload, and so does an Undo" {
  tab = open_two_steps()
  tab.type("Generations", "2")
  tab.click("Lotus")
  tab.click("Undo")
  tab.reload()
  expect profile_on(tab) == two_steps_path and tab.value("Generations") == "2"
}

test "Lean or Bud height reaches another tab, and outlasts a reload" {
  (tab, other) = (cone.open(), cone.open())
  (slider, amount) = each(("Lean", "42"), ("Bud height", "142"))
  tab.type(slider, amount)
  tab.reload()
  expect tab.value(slider) == amount and other.value(slider) == amount
}

test "a copied link shows a friend the same tower" {
  tab = open_two_steps()
  tab.click("Copy link")
  link = tab.copied() else ""
  expect link.starts_with("http") and tab.is_visible("Copied a link to this tower.")
  friend = open_tab("/?{link.cut('?').1 else ""}", browser: "friend")
  expect profile_on(friend) == two_steps_path
}

test "looking at a link doesn't cost someone their own tower" {
  tab = open_two_steps()
  tab.visit(cone.address())
  expect profile_on(tab) == cone_path
  if each(true, false) { tab.click("Undo") } else { tab.visit("/") }
  expect profile_on(tab) == two_steps_path
}

test "comparing a link's tower with their own, by Undo and Redo, doesn't cost someone their own" {
  tab = open_two_steps()
  tab.visit(cone.address())
  tab.click("Undo")
  tab.click("Redo")
  expect profile_on(tab) == cone_path
  tab.visit("/")
  expect profile_on(tab) == two_steps_path
}

test "changes to a linked tower outlast a reload" {
  tab = cone.open()
  draw(tab, [(100, 0), (0, 500)])
  tab.reload()
  expect profile_on(tab) == "M100 0L0 500"
}

type Move = undo | redo | change

// The towers are told apart by their steepest ledge, which is 45° in the person's own and 30° in
// the link's. Each change makes one that there hasn't been before.
test "someone's own tower is kept until they make a change, and a reload shows what was shown" {
  set_time_limit(120s)
  tab = open_blank_tab()
  tab.store(:local, "tower", saved_cone(45))
  tab.visit(cone.address())

  var moves = List<Move>()
  for _ in 0..3 { moves.push(Move.all[each(0..Move.all.size)]) }

  for i, move in moves {
    match move {
      :undo => tab.press("ctrl+z")
      :redo => tab.press("ctrl+y")
      :change => tab.type("Steepest ledge", "{i}")
    }
  }

  shown = angle_shown(tab)
  expect tab.stored(:local, "tower") == saved_cone(if moves.has(:change) { shown } else { 45 })
  tab.reload()
  expect angle_shown(tab) == shown
}

test "a broken link is explained, and a damaged save gives the first tower" {
  tab = open_blank_tab()
  tab.store(:local, "tower", `"1.2.3"`)
  tab.visit("/?tower=1.3.10.9000000000000000001")
  expect tab.is_visible("That link doesn't hold a whole tower. It may have been cut short.")
  expect tab.texts(css(".presets [aria-pressed=true]")) == ["Sekhari"]
}

test "a save that can't be read is set aside, and not written over" {
  tab = open_blank_tab()
  unreadable = each(`"2.3.10.40.30.1.1.200.0.0.900"`, `"1.3.10.40.30.1.1.200.0.0"`, `"1.3.10`)
  tab.store(:local, "tower", unreadable)
  tab.visit(cone.address())
  tab.type("Steepest ledge", "45")
  expect tab.stored(:local, "tower") == saved_cone(45)
  expect tab.stored(:local, "tower.unread") == unreadable
}

test "a tab follows another's change, even in the middle of a drag" {
  tab = open_two_steps()
  other = open_tab("/")
  tab.click("Corners")
  tab.click("Sekhari")
  begin_drawing(tab, [(166, 592), (200, 592)])
  other.click("Bare")
  point_on_pad(tab, 220, 592)
  tab.pointer_up()
  expect profile_on(tab) == profile_on(other) and tab.is_disabled("Undo")
  expect tab.texts(css(".presets [aria-pressed=true]")) == ["Bare"]
}
