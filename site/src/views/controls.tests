import test_tabs { BrowserTab, css }
import ../links { Link, cone, three_steps, two_steps }
import ../steps {
  bud_labels, census_rows, draw, open_two_steps, path_of, spire_count, tower_outline,
  two_steps_outline,
}

with test_tabs

fn spires_drawn(tab: BrowserTab) -> List<Text> {
  List.filled_by(tab.count(css(".spire")), i => {
    tab.attribute(css(".spire:nth-child({i + 1})"), "transform") else ""
  })
}

// The buds are 30% and 10% of their parent, and nothing under 1.5% is drawn. So the second
// generation lacks 10% of 10%, and the third has only 30% of 30% of 30%.
test "the census counts each generation's spires, which are the ones that are drawn" {
  tab = open_two_steps()
  expect census_rows(tab) == ["Tower 0 1 0", "1 2 2 2", "2 12 3 12", "3 13 1 13"]
  expect spire_count(tab) == "61 spires" and tab.count(css(".spire")) == 61

  tab.click("Buds on the front too")
  expect census_rows(tab) == ["Tower 0 1 0", "1 2 0 2", "2 6 0 6", "3 4 0 4"]
  expect spire_count(tab) == "25 spires" and tab.count(css(".spire")) == 25
}

test "each bud is drawn at its seat and its size" {
  tab = open_two_steps()
  tab.type("Generations", "1")
  tab.type("Largest bud", "20")
  tab.click("Buds on the front too")
  expect spires_drawn(tab) == [
    "translate(0 0) scale(1)",
    "translate(-60 500) scale(0.1)",
    "translate(60 500) scale(0.1)",
    "translate(-140 200) scale(0.2)",
    "translate(140 200) scale(0.2)",
  ]
}

test "a cluster that's cut short by the buds' sizes says why, and Undo puts the thumbs back" {
  tab = open_two_steps()
  tab.type("Smallest bud", "31")
  expect tab.texts(css(".amount")) == ["3", "31–40%", "100%", "0%", "30°"]
  expect tab.is_visible(
    "No ledge is wide enough for a bud. Let buds lean, widen a ledge, or narrow the foot."
  )

  tab.click("Undo")
  expect tab.value("Smallest bud") == "10"
  tab.type("Largest bud", "12")
  expect tab.texts(css(".amount")) == ["3", "10–12%", "100%", "0%", "30°"]
  expect tab.is_visible("The next generation would be too small to draw.")
}

test "the note advises leaning only while that's offered" {
  tab = three_steps.open()
  expect tab.is_visible("Let buds lean")
  expect tab.texts(css(".ending"))
    == ["No ledge is wide enough for a bud. Let buds lean, widen a ledge, or narrow the foot."]

  tab.click("Bare")
  for lean in ["75", "0"] {
    tab.type("Lean", lean)
    expect not tab.is_visible("Let buds lean")
    expect tab.texts(css(".ending"))
      == ["No ledge is wide enough for a bud. Draw one, or narrow the foot."]
  }
}

// The lower ledge is a slit, and the upper one is too narrow unless its bud leans.
test "the note on headroom is the same while leaning is offered" {
  tab = Link {
    corners: [
      (200, 0), (200, 200), (50, 200), (50, 205), (200, 205), (200, 400), (170, 400), (0, 900),
    ],
  }.open()

  expect tab.is_visible("Let buds lean")
  expect tab.texts(css(".ending"))
    == ["No ledge has room for a bud. Open up one that has no headroom, or draw another."]
}

// Three wide ledges on a narrow foot make 1 + 9 + 81 + 729 spires, and then 6,561 more.
test "a cluster that's cut short by the number of spires says so, but only then" {
  tab = open_two_steps()
  draw(tab, [(50, 0), (200, 200), (50, 200), (200, 400), (50, 400), (200, 600), (0, 600)])
  expect spire_count(tab) == "820 spires" and not tab.screen().contains("would be")
  tab.type("Generations", "4")
  expect spire_count(tab) == "820 spires"
  expect tab.is_visible("The next generation would be too many to draw.")
}

test "a slope of 37° buds once it's allowed to, and Undo puts the slider back" {
  tab = open_two_steps()
  draw(tab, [(200, 0), (200, 200), (80, 290), (0, 900)])
  tab.type("Steepest ledge", "36")
  expect bud_labels(tab) == []
  tab.type("Steepest ledge", "37")
  expect bud_labels(tab) == ["30%"]
  tab.click("Undo")
  expect tab.value("Steepest ledge") == "36"
}

test "three narrow steps bud once Lean is 17%, and Undo puts the slider back" {
  tab = three_steps.open()
  expect tab.value("Lean") == "0"
  tab.type("Lean", "16")
  expect spire_count(tab) == "1 spire" and tab.count(css(".ledge.bare")) == 3
  tab.type("Lean", "17")
  expect spire_count(tab) == "10 spires" and tab.count(css(".ledge.bare")) == 0
  tab.click("Undo")
  expect tab.texts(css(".amount")) == ["3", "10–40%", "100%", "16%", "30°"]
    and tab.value("Lean") == "16"
}

test "a fourth generation of leaning buds may be too small, or too many" {
  set_time_limit(120s)
  tab = three_steps.open()
  tab.type("Generations", "4")
  tab.type("Lean", "75")
  expect spire_count(tab) == "532 spires"
  expect tab.texts(css(".ending")) == ["The next generation would be too small to draw."]
  tab.type("Lean", "77")
  expect spire_count(tab) == "2,500 spires" and census_rows(tab)[4] == "4 960 48 960"
  tab.type("Lean", "80")
  expect spire_count(tab) == "532 spires"
  expect tab.texts(css(".ending")) == ["The next generation would be too many to draw."]
}

test "one tower can have a bud that leans, behind it, and one that stands free, in front" {
  tab = Link { ..two_steps, generations: 2, largest_bud: 30 }.open()
  expect spire_count(tab) == "34 spires"
  tab.type("Lean", each("50", "80"))
  expect spire_count(tab) == "39 spires" and census_rows(tab)[2] == "2 14 4 14"

  tab.type("Generations", "1")
  expect spires_drawn(tab) == [
    "translate(-40 500) scale(0.2)",
    "translate(40 500) scale(0.2)",
    "translate(0 0) scale(1)",
    "translate(0 500) scale(0.2)",
    "translate(-140 200) scale(0.3)",
    "translate(140 200) scale(0.3)",
    "translate(0 200) scale(0.3)",
  ]
}

// The outline with the number 0 is the one at the full Bud height.
test "dragging Bud height stretches the buds as it goes, changes no count, and is undone as one step" {
  tab = Link { ..two_steps, generations: 2, largest_bud: 30 }.open()
  counts = census_rows(tab)
  expect tab.texts(css(".amount")) == ["2", "10–30%", "100%", "0%", "30°"]

  slider = tab.bounding_box("Bud height")
  tab.point_at("Bud height", slider.width - 1.0, slider.height / 2.0)
  tab.pointer_down()
  expect tab.value("Bud height") == "200" and path_of(tab, "#outline-0").contains("L0 2000L")
  tab.point_at("Bud height", slider.width / 2.0, slider.height / 2.0)
  tab.pointer_up()
  expect tab.texts(css(".amount")) == ["2", "10–30%", "150%", "0%", "30°"]
  expect spires_drawn(tab).has("translate(182 290) scale(0.09)")
  expect spire_count(tab) == "34 spires" and census_rows(tab) == counts
  expect bud_labels(tab) == ["30%", "10%"] and tab.count(css(".carving")) == 1 + 6 + 9

  tab.click("Undo")
  expect tab.value("Bud height") == "100"
    and path_of(tab, "#outline-0") == two_steps_outline
    and tower_outline(tab) == two_steps_outline
  expect spires_drawn(tab).has("translate(182 260) scale(0.09)")
}

test "stretched buds whose widths are under 1.5% are still too small" {
  set_time_limit(120s)
  tab = three_steps.open()
  tab.click("Let buds lean")
  tab.type("Bud height", "200")
  expect spire_count(tab) == "532 spires"
  tab.type("Generations", "4")
  expect spire_count(tab) == "532 spires" and tab.value("Bud height") == "200"
  expect tab.texts(css(".ending")) == ["The next generation would be too small to draw."]
}

test "carving is on the larger spires, until it's switched off" {
  tab = open_two_steps()
  expect tab.count(css(".carving")) == 1 + 6 + 9
  tab.click("Courses and ribs")
  expect tab.count(css(".carving")) == 0
}

test "a slider's whole drag is shown as it goes, and undone as one step" {
  tab = open_two_steps()
  slider = tab.bounding_box("Generations")
  tab.point_at("Generations", slider.width / 2.0, slider.height / 2.0)
  tab.pointer_down()
  expect census_rows(tab).size == 3
  tab.point_at("Generations", 0.0, slider.height / 2.0)
  expect census_rows(tab).size == 1
  tab.pointer_up()
  tab.click("Undo")
  expect tab.value("Generations") == "3" and census_rows(tab).size == 4
}

test "a slider goes back if the touch is interrupted" {
  tab = open_two_steps()
  slider = tab.bounding_box("Generations")
  tab.finger_down("Generations", slider.width * 0.72, slider.height / 2.0)
  tab.finger_move("Generations", slider.width * 0.25, slider.height / 2.0)
  expect census_rows(tab).size == 2
  tab.cancel_touch()
  expect tab.value("Generations") == "3" and census_rows(tab).size == 4
}

type Parting = lifted | interrupted | escaped

test "however a drag of any slider ends, what's shown is what's kept" {
  sliders = ["Generations", "Smallest bud", "Largest bud", "Bud height", "Lean", "Steepest ledge"]
  tab = cone.open()
  expect tab.count(css("input[type=range]")) == sliders.size
  before = tab.texts(css(".amount"))

  slider = sliders[each(0..sliders.size)]
  box = tab.bounding_box(slider)
  tab.finger_down(slider, box.width * 0.7, box.height / 2.0)
  tab.finger_move(slider, box.width * 0.1, box.height / 2.0)
  slid = tab.texts(css(".amount"))
  expect slid != before

  parting = Parting.all[each(0..Parting.all.size)]
  if parting == :escaped { tab.press("escape") }
  if parting == :interrupted { tab.cancel_touch() } else { tab.finger_up() }
  expect tab.texts(css(".amount")) == if parting == :lifted { slid } else { before }

  thumbs = sliders.map(name => tab.value(name))
  tab.reload()
  expect sliders.map(name => tab.value(name)) == thumbs
}
