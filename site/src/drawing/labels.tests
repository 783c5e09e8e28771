import ../rules/profile { Height }

test "labels that have room stay put, and those that don't move apart evenly" {
  expect spread([]) == [] and spread([100, 140, 500]) == [100, 140, 500]
  expect spread([100, 300, 310, 320, 600]) == [100, 270, 310, 350, 600]
}

fn check_spread(wanted: [Int]) {
  heights = spread(wanted)
  expect heights.size == wanted.size and heights.all(height => 20 <= height <= 1020)
  for i in 1..heights.size {
    expect heights[i] - heights[i - 1] >= room_for(wanted.size) > 0
  }
}

test "every label is on the pad, and clear of the next" (ledges: List<Height>) {
  check_spread(ledges.map(height => Int(height)).sorted())
}

test "labels are on the pad and apart, with the most ledges that an outline can have" {
  first = each(0, 850)
  check_spread(List.filled_by(150, i => first + i))
}
