import ./samples { corners_at }
import ./sketches { one_step }

test "the fresh corners that are pointed out are where the stroke will be" {
  trail = [Spot { x: 183, y: 294 }, Spot { x: 150, y: 500 }]
  expect Change.stroke(trail.list()).fresh(one_step) == corners_at([(180, 300), (150, 500)])
}
