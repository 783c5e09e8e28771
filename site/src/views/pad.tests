import test_tabs { css, open_tab }
import ../links { Link, large_buds, three_steps, two_held_back, two_steps }
import ../steps {
  begin_drawing, bud_labels, census_rows, draw, open_two_steps, path_of, path_through, point_on_pad,
  profile_on, shape_used, spire_count, tower_outline, two_steps_outline, two_steps_path,
}

with test_tabs

const wider_wall: List<(Int, Int)> = [(120, 312), (120, 488)]

test "one stroke from the ground to the axis draws a whole tower, which is mirrored" {
  tab = open_two_steps()
  expect profile_on(tab) == two_steps_path
  expect tower_outline(tab) == two_steps_outline
  expect bud_labels(tab) == ["30%", "10%"]
  expect (tab.count(css(".ledge")), tab.count(css(".ledge.bare"))) == (2, 0)
}

test "a wider foot makes the buds' bases too wide for the upper ledge" {
  tab = open_two_steps()
  draw(tab, [(240, 0), (200, 100)])
  expect bud_labels(tab) == ["25%"]
  expect tab.attribute(css(".bud"), "transform") == "scale(0.01) translate(14000 20000) scale(25)"
  expect path_of(tab, ".ledge.bare") == "M80 500L40 500"
}

test "a correction reaches the buds while it's still being drawn" {
  tab = open_two_steps()
  begin_drawing(tab, wider_wall)
  expect tower_outline(tab).contains("L80 300L120 312L120 488")
  expect shape_used(tab, ".generation-0 > .fresh") == "M120 312L120 488M-120 312L-120 488"
  expect tab.count(css(".generation-1 > .fresh")) == 6
  tab.pointer_up()
  expect tab.count(css(".fresh")) == 0
}

test "a wall that's redrawn from one ledge to the next keeps both, and is one step for Undo" {
  tab = two_steps.open()
  draw(tab, [(83, 196), (60, 350), (77, 505)])
  expect profile_on(tab) == "M200 0L200 200L80 200L60 350L80 500L40 500L0 1000"
  expect spire_count(tab) == "61 spires"
  tab.click("Undo")
  expect profile_on(tab) == two_steps_path
}

test "a stroke is undone and redone as one step, and a mere click isn't a step" {
  tab = open_two_steps()
  draw(tab, wider_wall)
  widened = profile_on(tab)
  draw(tab, [(300, 700), (302, 703)])
  expect profile_on(tab) == widened and widened != two_steps_path
  tab.click("Undo")
  expect profile_on(tab) == two_steps_path
  tab.press("ctrl+shift+z")
  expect profile_on(tab) == widened and tab.is_disabled("Redo")
}

test "Escape or Undo drops a stroke that's under way, and nothing more" {
  tab = open_two_steps()
  begin_drawing(tab, wider_wall)
  tab.press(each("escape", "ctrl+z"))
  point_on_pad(tab, 200, 700)
  tab.pointer_up()
  expect profile_on(tab) == two_steps_path
}

test "a second finger doesn't draw, and a touch that's interrupted leaves no mark" {
  tab = open_two_steps()
  tab.finger_down(css("#pad"), 120.0, -312.0)
  tab.finger_move(css("#pad"), 120.0, -488.0)
  under_way = profile_on(tab)
  tab.finger_down(css("#pad"), 300.0, -700.0, finger: 2)
  tab.finger_move(css("#pad"), 300.0, -900.0, finger: 2)
  tab.finger_up(finger: 2)
  expect profile_on(tab) == under_way and under_way != two_steps_path
  tab.cancel_touch()
  expect profile_on(tab) == two_steps_path
}

test "a stroke that would leave no tower is explained, and changes nothing" {
  tab = open_two_steps()
  draw(tab, [(200, 0), (0, 50)])
  expect tab.is_visible("That would leave almost no tower. End the line higher up.")
  expect profile_on(tab) == two_steps_path
}

test "a foot that's 9 from the center line is refused and explained, and one that's 10 isn't" {
  tab = open_tab("/")
  tab.click("Bare")
  bare = profile_on(tab)
  advice = "The tower needs a foot to stand on. Start further from the center line."
  expect not tab.is_visible(advice)
  draw(tab, [(9, 0), (100, 200)])
  expect profile_on(tab) == bare and tab.is_visible(advice)

  draw(tab, [(10, 0), (100, 200)])
  expect profile_on(tab).starts_with("M10 0L100 200L182 212L174 302L")
}

test "a stroke that would take the outline past 300 corners is explained, and changes nothing" {
  corners = List.filled_by(299, i => (100, 3 * i)) + [(0, 1000)]
  tab = Link { corners }.open()
  draw(tab, [(150, 920), (150, 960)])
  expect profile_on(tab) == path_through(corners)
  expect tab.is_visible("The outline can't hold more corners. Redraw a busy stretch more simply.")
}

test "a stroke that first runs out along the ground makes a foot of that whole width" {
  tab = open_two_steps()
  draw(tab, [(each(0, 40), 3), (240, 6), (240, 200), (120, 200), (0, 900)])
  expect profile_on(tab) == "M240 0L240 200L120 200L0 900"
  expect bud_labels(tab) == ["25%"]
}

test "someone who draws both halves gets one of them, mirrored" {
  tab = open_two_steps()
  draw(tab, [(-150, 0), (-90, 400), (0, 800), (120, 400), (180, 0)])
  expect profile_on(tab) == "M180 0L120 400L0 800"
}

test "one half is kept even if the second ends higher than the first began" {
  tab = open_two_steps()
  draw(tab, [(-150, 20), (-90, 400), (0, 800), (120, 400), (180, 40)])
  expect profile_on(tab) == "M200 0L200 28L180 40L120 400L0 800"
}

test "a half that's closed by coming back down the center line is the same half" {
  tab = open_two_steps()
  draw(tab, [(200, 10), (150, 400), (0, 800), (3, 400), (0, 0)])
  expect profile_on(tab) == "M200 0L150 400L0 800"
}

test "a sagging roof, a closed triangle and a low dome each leave nothing of the old top" {
  tab = open_tab("/")
  tab.click("Bare")
  wall = "M190 0L186 155L174 302L155 439"
  draw(tab, [(145, 500), (0, 492)])
  expect profile_on(tab) == "{wall}L145 488L145 500L0 500"
  expect spire_count(tab) == "40 spires"

  tab.click("Undo")
  draw(tab, [(-200, 0), (0, 900), (200, 0), (-200, 0)])
  expect profile_on(tab) == "M200 0L0 900" and spire_count(tab) == "1 spire"

  tab.click("Undo")
  draw(tab, [(-150, 540), (-80, 585), (0, 600), (100, 585), (170, 570)])
  expect profile_on(tab) == "{wall}L130 558L170 570L0 600"
  expect spire_count(tab) == "40 spires"
}

test "only the part of a ledge that shows is marked, and gets a bud" {
  tab = open_two_steps()
  draw(tab, [(200, 0), (200, 200), (50, 200), (120, 200), (120, 400), (0, 900)])
  expect profile_on(tab) == "M200 0L200 200L50 200L120 200L120 400L0 900"
  expect path_of(tab, ".ledge") == "M200 200L120 200" and bud_labels(tab) == ["20%"]

  draw(tab, [(200, 0), (200, 200), (50, 200), (200, 200), (200, 400), (0, 900)])
  expect tab.count(css(".ledge")) == 0 and spire_count(tab) == "1 spire"
}

test "a ledge that's drawn twice gets one seat, which is counted once" {
  tab = open_two_steps()
  draw(tab, [(200, 0), (200, 200), (50, 200), (200, 200), (50, 200), (0, 900)])
  expect profile_on(tab) == "M200 0L200 200L50 200L200 200L50 200L0 900"
  expect bud_labels(tab) == ["37%"]
  expect census_rows(tab) == ["Tower 0 1 0", "1 1 1 1", "2 4 1 4", "3 13 1 13"]
}

test "a ledge that's gone over twice with an unsteady hand gets one bud, on top" {
  tab = open_tab("/")
  tab.click("Bare")
  tab.type("Lean", "0")
  draw(tab, [(200, 0), (200, 200), (50, 200), (200, 203), (50, 206), (0, 900)])
  expect spire_count(tab) == "40 spires"
  expect census_rows(tab) == ["Tower 0 1 0", "1 1 1 1", "2 4 1 4", "3 13 1 13"]
  expect bud_labels(tab) == ["37%"] and tab.count(css(".ledge.bare")) == 0
  expect path_of(tab, ".ledge.cramped") == "M200 200L50 200"
}

// The middle of the ledge is 125 out and 200 up.
fn slit(reach: Int, height: Int) -> Link {
  Link {
    corners: [
      (200, 0),
      (200, 200),
      (50, 200),
      (50, height),
      (reach, height),
      (reach, 400),
      (0, 900),
    ],
  }
}

test "a ledge with stone 9 above its middle has no headroom, and isn't called too narrow" {
  tab = slit(125, 209).open()
  tab.type("Smallest bud", each("10", "40"))
  expect spire_count(tab) == "1 spire"
  expect tab.texts(css("#pad text.cramped")) == ["no headroom"]
  expect (tab.count(css(".ledge.cramped")), tab.count(css(".ledge.bare"))) == (1, 0)
  expect tab.texts(css(".ending"))
    == ["No ledge has room for a bud. Open up one that has no headroom, or draw another."]
}

test "a ledge buds if the stone is 10 above its middle, or stops short of that" {
  tab = each(slit(125, 210), slit(124, 209)).open()
  expect spire_count(tab) == "40 spires" and tab.count(css("#pad .cramped")) == 0
}

test "a leaning bud's ledge says so" {
  tab = three_steps.open()
  tab.type("Lean", "17")
  expect bud_labels(tab) == ["10%, leans", "10%, leans", "10%, leans"]
  tab.type("Lean", "80")
  expect bud_labels(tab) == ["40%, leans", "40%, leans", "33%, leans"]
}

test "the wall cuts off a bud that leans, and not one that stands free" {
  tab = Link { ..two_steps, generations: 2, largest_bud: 30, lean: 50 }.open()
  expect bud_labels(tab) == ["30%", "20%, leans"] and tab.count(css(".bud")) == 2
  expect tab.attribute(css(`[clip-path="url(#outside-wall)"] > .bud`), "transform")
    == "scale(0.01) translate(4000 50000) scale(20)"
  expect path_of(tab, "#outside-wall path").ends_with("Z{tower_outline(tab)}")
}

// At 30%, the lower bud's base runs from 80 to 200, and its tip is 450 above that.
test "the pad's buds are stretched, but not its tower or its labels" {
  tab = Link { ..two_steps, generations: 2, largest_bud: 30, bud_height: 150 }.open()
  expect profile_on(tab) == two_steps_path and bud_labels(tab) == ["30%", "10%"]
  expect path_of(tab, "#pad .mirror").starts_with(two_steps_path)

  lower = `.bud[transform="scale(0.01) translate(14000 20000) scale(30)"]`
  expect path_of(tab, lower)
    == "M200 0L200 300L80 300L80 750L40 750L0 1500L-40 750L-80 750L-80 300L-200 300L-200 0L200 0"
}

// At 60% and 30%, these tips are 1,196 and 1,100 above the ground.
test "a bud on the pad stops short of the tower's height" {
  tab = large_buds.open()
  lower = `.bud[transform="scale(0.01) translate(14000 20000) scale(60)"]`
  upper = `.bud[transform="scale(0.01) translate(5000 50000) scale(30)"]`
  expect path_of(tab, lower).contains("L0 1660L") and path_of(tab, upper).contains("L0 2000L")
}

// At 60% and 55%, these tips are 1,196 and 1,495.5 above the ground.
test "two buds on the pad are held back by different amounts" {
  tab = two_held_back.open()
  expect spire_count(tab) == "5 spires" and bud_labels(tab) == ["60%", "55%"]
  lower = `.bud[transform="scale(0.01) translate(14000 20000) scale(60)"]`
  upper = `.bud[transform="scale(0.01) translate(7500 50000) scale(55)"]`
  expect path_of(tab, lower).contains("L0 1660L") and path_of(tab, upper).contains("L0 1810L")
}

// Four steps are 12 apart at the pad's edge, and just above them is a slit.
const crowded = Link {
  corners: [
    (100, 0), (360, 100), (340, 100), (340, 112), (320, 112), (320, 124), (300, 124), (300, 136),
    (280, 136), (280, 150), (200, 150), (200, 155), (270, 155), (0, 900),
  ],
  generations: 1,
  lean: 80,
}

test "labels are large enough to read, apart and on the pad, on a phone too" {
  tab = crowded.open()
  tab.resize(each(320, 390, 620, 1280), 800)
  expect tab.count(css("#pad .leans")) == 4 and tab.count(css("#pad text.cramped")) == 1

  pad = tab.bounding_box(css("#pad"))
  labels = List.filled_by(5, i => tab.bounding_box(css("#pad g > text:nth-child({i + 1})")))
  for i, label in labels {
    expect label.width >= 55.0 and pad.x < label.x and label.x + label.width < pad.x + pad.width

    // A label's box takes in blank space. Its letters are under a sixth as high as it's long.
    if i > 0 { expect labels[i - 1].y - label.y >= labels[0].width / 6.0 }
  }
}

test "three steps are offered a Lean of 75%, which is one step for Undo" {
  tab = three_steps.open()
  expect tab.value("Lean") == "0" and spire_count(tab) == "1 spire"
  tab.click("Let buds lean")
  expect tab.value("Lean") == "75" and not tab.is_visible("Let buds lean")
  expect tab.is_focused(css(".drawing-board footer"))
  expect bud_labels(tab) == ["33%, leans", "33%, leans", "33%, leans"]
  expect spire_count(tab) == "532 spires"
  expect census_rows(tab) == ["Tower 0 1 0", "1 3 3 3", "2 27 9 27", "3 216 27 216"]

  tab.click("Undo")
  expect spire_count(tab) == "1 spire" and tab.is_visible("Let buds lean")
}

// At 66% the buds are 24%, and a third generation would be under 1.5%. At 67% they're 25%.
test "leaning is offered only while 75% would give more generations" {
  tab = three_steps.open()
  for (lean, is_offered) in [(17, true), (67, false), (66, true)] {
    tab.type("Lean", "{lean}")
    expect tab.is_visible("Let buds lean") == is_offered
  }

  tab.type("Generations", "2")
  expect not tab.is_visible("Let buds lean")
}

// At 80% a fourth generation would be too many. At 75% much of it is too small to be grown.
test "leaning isn't offered above 75%, even where 75% would give more" {
  tab = Link {
    corners: [
      (240, 0), (240, 160), (190, 160), (190, 330), (150, 330), (150, 500), (110, 500), (0, 960),
    ],
    generations: 4,
    largest_bud: 50,
    lean: 80,
  }.open()

  expect census_rows(tab).size == 4 and not tab.is_visible("Let buds lean")
  tab.type("Lean", "75")
  expect census_rows(tab).size == 5
}

test "a ledge with no headroom gets no bud at any Lean, and no offer" {
  tab = slit(125, 209).open()
  for lean in 0..=80 {
    tab.type("Lean", "{lean}")
    expect spire_count(tab) == "1 spire" and not tab.is_visible("Let buds lean")
  }
}

test "the pad stays put as the offer of leaning comes and goes" {
  tab = three_steps.open()
  tab.resize(each(320, 390, 820, 1280, 2400), 1000)  // It's tall, so that the click needn't scroll.
  (pad, button) = (tab.bounding_box(css("#pad")), tab.bounding_box("Let buds lean"))
  expect 0.0 < button.y - (pad.y + pad.height) < 16.0
  tab.click("Let buds lean")
  expect tab.bounding_box(css("#pad")) == pad
}

test "a first drawing over Bare buds, though its steps are modest" {
  tab = open_tab("/")
  tab.click("Bare")
  draw(tab, [
    (240, 0), (240, 160), (200, 160), (200, 330), (160, 330), (160, 500), (120, 500), (0, 960),
  ])
  expect tab.value("Lean") == "75" and spire_count(tab) == "532 spires"
}
