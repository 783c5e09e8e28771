// Writes a design as a short text, for the browser to keep or for a link to carry.
//
// It's a row of numbers with a dot between each two: the format's version, the settings, and then
// the x and y of each corner. Version 1 has six settings, and version 2 puts Lean before them. A
// design with a Lean of 0 is still written as version 1, so that its code is what it always was.
import ./cluster { GenerationCount }
import ./design { Degrees, Design, Settings }
import ./profile { Corner, Height, Profile, Reach }
import ./seats { BudSize, Lean, Sizes }

pub fn encode(design: Design) -> Text {
  settings = design.settings
  var numbers: List<Int> = if settings.lean == 0 { [1] } else { [2, settings.lean] }
  numbers.extend([
    Int(settings.generations),
    settings.sizes.smallest,
    settings.sizes.largest,
    settings.steepest_slope,
    Int(settings.has_front_buds),
    Int(settings.is_carved),
  ])
  for corner in design.profile.corners { numbers.extend([Int(corner.x), Int(corner.y)]) }

  numbers.map(number => "{number}").join(".")
}

pub fn decode(code: Str) -> Design? {
  var numbers = List<Int>()
  for part in code.split('.') { numbers.push(try part.to_int()) }

  match numbers {
    [1, ..] => decode_design(numbers[1..], 0)
    [2, lean, ..] => decode_design(numbers[2..], try Lean.of(lean))
    else => none
  }
}

fn decode_design(numbers: [Int], lean: Lean) -> Design? {
  if numbers.size < 6 { return none }
  Design {
    settings: try decode_settings(numbers[..6], lean),
    profile: try decode_profile(numbers[6..]),
  }
}

fn decode_settings(numbers: [Int], lean: Lean) -> Settings? {
  [generations, smallest, largest, slope, front_buds, carved] = numbers else return none
  if smallest > largest { return none }

  Settings {
    generations: try GenerationCount.of(generations),
    sizes: Sizes { smallest: try BudSize.of(smallest), largest: try BudSize.of(largest) },
    lean,
    steepest_slope: try Degrees.of(slope),
    has_front_buds: front_buds != 0,
    is_carved: carved != 0,
  }
}

fn decode_profile(numbers: [Int]) -> Profile? {
  var corners = List<Corner>()
  for pair in numbers.chunks(2) {
    [x, y] = pair else return none
    corners.push(Corner { x: try Reach.of(x), y: try Height.of(y) })
  }

  Profile(corners) catch _ { return none }
}
