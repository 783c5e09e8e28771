import ./samples { corners_at }
import ./sketches { read_on_bare, tidied }

test "a shaky wall and ledge become three corners, whichever way they're drawn" {
  trail = corners_at([(200, 100), (202, 130), (199, 170), (200, 200), (160, 198), (100, 200)])
  clean = corners_at([(200, 100), (200, 200), (100, 200)])
  expect tidied(trail) == clean
  expect tidied(trail.reversed()) == clean
}

test "a trail that comes back to its start keeps its turn" {
  there_and_back = corners_at([(100, 300), (200, 300), (100, 300)])
  expect tidied(there_and_back) == there_and_back
}

test "no scribble comes out turning downward" (trail: List<Corner>) {
  expect tidied(trail).is_sorted_by(corner => corner.y)
}

test "a click isn't a stroke" {
  expect read_on_bare([Spot { x: 200, y: 300 }, Spot { x: 205, y: 305 }]) is none
}
