// Keeps the labels on the pad clear of each other, however close their ledges are.

// A label's middle stays between these heights, above the captions and within the pad.
const lowest = 20
const highest = 1020

// The height of a label on a phone, where it's largest.
const full_height = 40

// How much height each of this many labels may take.
pub fn room_for(count: Int) -> Int {
  if count <= 1 { full_height } else { min(full_height, (highest - lowest) / (count - 1)) }
}

// Where the labels go, given where each would be by itself, from the ground up.
pub fn spread(wanted: [Int]) -> List<Int> {
  room = room_for(wanted.size)

  // Take away the room for those under it, and each label only has to be no lower than the last.
  // It goes halfway between being pushed up by those below and pushed down by those above.
  packed = List.filled_by(wanted.size, i => wanted[i] - i * room)
  List.filled_by(wanted.size, i => {
    pushed_up = packed[..=i].max() else panic("that includes this label")
    pushed_down = packed[i..].min() else panic("so does that")
    ((pushed_up + pushed_down) / 2).clamp(lowest, highest - (wanted.size - 1) * room) + i * room
  })
}
