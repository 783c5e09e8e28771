test "each stretch has a shape of its own, which is taller and no wider" {
  line: Line = [Point { x: 100.0, y: 0.0 }, Point { x: 50.0, y: 200.0 }]
  stretches: List<Stretch> = [100, 166, 166]
  shapes = shapes_for(Set.of(stretches), [line])
  expect shapes.size == 2
  expect shapes.get(100) == "M100 0L50 200" and shapes.get(166) == "M100 0L50 332"
}
