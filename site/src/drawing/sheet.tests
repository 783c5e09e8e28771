import ../steps { edges_of, unmatched_edges }

// A sheet with one line, from the right end of the ground to the tip.
fn slope_on(paper: Paper, reach: F64, height: F64) -> Sheet {
  line: Line = [Point { x: reach, y: 0.0 }, Point { x: 0.0, y: height }]
  lay_out([[line]], Point { x: reach, y: height }, paper)
}

test "a tall drawing stands upright between the top and bottom margins" {
  sheet = slope_on(:a4, 100.0, 534.0)
  expect (sheet.width, sheet.height) == (210.0, 297.0)
  expect path_data(sheet.generations[0]) == "M155 282L105 15"
}

test "a wide drawing turns the paper, and fills it from side to side" {
  sheet = slope_on(:a3, 390.0, 200.0)
  expect (sheet.width, sheet.height) == (420.0, 297.0)
  expect path_data(sheet.generations[0]) == "M405 198.5L210 98.5"
}

// At half a millimeter to the unit, every other one of these is halfway between two hundredths.
test "a point and its mirror image are rounded alike" {
  for hundredths in 1..2000 {
    point = Point { x: F64(hundredths) / 100.0, y: 0.0 }
    sheet = lay_out([[[point.mirrored(), point]]], Point { x: 100.0, y: 534.0 }, :a4)
    expect unmatched_edges(edges_of(path_data(sheet.generations[0])), axis: 105) == []
  }
}
