import ./profile { Flaw }
import ./samples { corners_at, profile_of, tower_through, usual_grade }
import ./sketches { tidied }

fn cone_with(stroke: [(Int, Int)]) -> List<(Int, Int)> {
  cone = profile_of([(250, 0), (0, 500)])
  redraw(cone, corners_at(stroke), usual_grade).corners
    .map(corner => (Int(corner.x), Int(corner.y)))
}

test "a stroke replaces the heights that it covers, and is joined to the rest" {
  expect cone_with([(220, 112), (220, 288)])
    == [(250, 0), (200, 100), (220, 112), (220, 288), (100, 300), (0, 500)]
}

test "a stroke from the ground, or near it, makes a new foot" {
  expect cone_with([(90, 0), (90, 88)]) == [(90, 0), (90, 88), (200, 100), (0, 500)]
  expect cone_with([(90, 12), (90, 88)]) == [(90, 0), (90, 12), (90, 88), (200, 100), (0, 500)]
}

test "a stroke that ends on the axis, or near it, makes a new tip" {
  expect cone_with([(90, 0), (0, 300)]) == [(90, 0), (0, 300)]
  expect cone_with([(90, 0), (10, 300)]) == [(90, 0), (10, 300), (0, 300)]
  expect cone_with([(90, 0), (11, 288)]) == [(90, 0), (11, 288), (100, 300), (0, 500)]
}

test "a stroke that passes the tip is roofed over" {
  expect cone_with([(60, 412), (60, 700)]) == [(250, 0), (50, 400), (60, 412), (60, 700), (0, 700)]
}

test "a stroke above the tower stands on its tip" {
  expect cone_with([(30, 600), (0, 700)]) == [(250, 0), (0, 500), (30, 600), (0, 700)]
}

test "a stroke that would leave no tower is refused" {
  expect cone_with([(200, 0), (0, 50)]) fails Flaw.too_short
  expect cone_with([(3, 0), (100, 200)]) fails Flaw.no_foot
}

test "any scribble joins up with any tower, unless it leaves no foot or no height" (
  seeds: List<Corner>,
  start: Corner,
  trail: List<Corner>,
) {
  stroke = tidied([start].list() + trail)
  fresh = fitted(stroke, tower_through(seeds), usual_grade).fresh
  (first, last) = (fresh[0], fresh[fresh.size - 1])
  if last.x <= 10 and last.y < 100 {
    expect redraw(tower_through(seeds), stroke, usual_grade) fails Flaw.too_short
  } else if first.x < 10 and first.y <= 12 {
    expect redraw(tower_through(seeds), stroke, usual_grade) fails Flaw.no_foot
  } else {
    expect redraw(tower_through(seeds), stroke, usual_grade) succeeds
  }
}
