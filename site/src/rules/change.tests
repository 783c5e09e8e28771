// Strokes, from the pointer's trail to the outline that's left.
import ./samples { corners_at }
import ./sketches { Manner, design_of, one_step, shape_after, shape_of }

test "the stretch that's pointed out is where the stroke will be" {
  trail = [Spot { x: 183, y: 294 }, Spot { x: 150, y: 500 }]
  expect Change.stroke(trail.list()).stretch(one_step) == corners_at([(180, 300), (150, 500)])
}

test "a short wall from a ledge by the axis to the next is no roof" (manner: Manner) {
  necked = design_of([(200, 0), (100, 500), (5, 500), (60, 540), (20, 540), (0, 700)])
  expect shape_after(necked, manner.draw([(5, 500), (60, 540)])) == shape_of(necked)
}
