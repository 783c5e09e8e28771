import ./samples { corners_at }

test "a shaky wall and ledge become three corners, whichever way they're drawn" {
  trail = corners_at([(200, 100), (202, 130), (199, 170), (200, 200), (160, 198), (100, 200)])
  clean = corners_at([(200, 100), (200, 200), (100, 200)])
  expect tidy(trail) == clean
  expect tidy(trail.reversed()) == clean
}

test "a level trail runs from the outside in" {
  expect tidy(corners_at([(100, 300), (200, 303)])) == corners_at([(200, 303), (100, 303)])
}

test "a trail that comes back to its start keeps its turn" {
  there_and_back = corners_at([(100, 300), (200, 300), (100, 300)])
  expect tidy(there_and_back) == there_and_back
}

test "no scribble comes out turning downward" (trail: List<Corner>) {
  expect tidy(trail).is_sorted_by(corner => corner.y)
}

test "a click isn't a stroke" {
  expect read_trail([Spot { x: 200, y: 300 }, Spot { x: 205, y: 305 }]) is none
}
