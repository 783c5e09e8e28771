import ../samples { corners_at }
import ../sketches { Manner, design_of, shape_after, shape_of, tidied }

test "a level trail runs from the outside in" {
  expect tidied(corners_at([(100, 300), (200, 303)])) == corners_at([(200, 303), (100, 303)])
}

test "a short wall from a ledge by the axis to the next is no roof" (manner: Manner) {
  necked = design_of([(200, 0), (100, 500), (5, 500), (60, 540), (20, 540), (0, 700)])
  expect shape_after(necked, manner.draw([(5, 500), (60, 540)])) == shape_of(necked)
}
