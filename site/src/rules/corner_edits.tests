import ./samples { two_steps }

test "a press holds a corner sooner than an edge, and nothing if it's far from both" {
  expect hold_at(two_steps(), Corner(190, 200), 20.0) == some(:corner(1))
  expect hold_at(two_steps(), Corner(140, 210), 20.0) == some(:edge(2))
  expect hold_at(two_steps(), Corner(140, 230), 20.0) is none
}

test "a corner stops at the heights of its neighbors" {
  expect move_corner(two_steps(), 2, Corner(90, 900)).corners[2] == Corner(90, 500)
  expect move_corner(two_steps(), 2, Corner(90, 0)).corners[2] == Corner(90, 200)
  expect move_corner(two_steps(), 1, Corner(300, 0)).corners[1] == Corner(300, 1)
  expect add_corner(two_steps(), 1, Corner(250, 900)).corners[1] == Corner(250, 200)
}

test "the foot stays on the ground, and the tip on the axis" {
  expect move_corner(two_steps(), 0, Corner(0, 50)).corners[0] == Corner(10, 0)
  expect move_corner(two_steps(), 5, Corner(70, 800)).corners[5] == Corner(0, 800)
}
