import ../rules/samples { profile_of, two_steps }
import ./lines { path_data }

test "the outline is the profile and its mirror image, closed along the ground" {
  expect path_data([outline(profile_of([(100, 0), (60, 200), (0, 500)]))])
    == "M100 0L60 200L0 500L-60 200L-100 0L100 0"
}

test "a course spans the wall above each ledge" {
  expect path_data(courses(two_steps())) == "M-80 200L80 200M-40 500L40 500"
}

test "a sharp turn has a course, and a curve has none" {
  bent = profile_of([(100, 0), (100, 100), (90, 200), (0, 250)])
  expect path_data(courses(bent)) == "M-90 200L90 200"
}

test "ribs follow the walls, and break at the ledges" {
  expect path_data(ribs(two_steps())) == "M90 0L90 200M36 200L36 500M18 500L0 1000"
}
