// Writes a design as a short text, for the browser to keep or for a link to carry.
//
// It's a row of numbers with a dot between each two: the format's version, the settings, and then
// the x and y of each corner. Version 1 has six settings, version 2 puts Lean before them, and
// version 3 puts Bud height before that. A design is written in the first version that can hold it,
// so that its code is what it always was.
import ./cluster { GenerationCount }
import ./design { Degrees, Design, Settings }
import ./profile { Corner, Height, Profile, Reach }
import ./seats { BudSize, Lean, Sizes }
import ./spire { Stretch, unstretched }

pub fn encode(design: Design) -> Text {
  settings = design.settings
  var numbers: List<Int> = if settings.bud_height != unstretched {
    [3, settings.bud_height, settings.lean]
  } else if settings.lean != 0 {
    [2, settings.lean]
  } else {
    [1]
  }

  numbers.extend([
    Int(settings.generations),
    settings.sizes.smallest,
    settings.sizes.largest,
    settings.steepest_slope,
    Int(settings.has_front_buds),
    Int(settings.is_carved),
  ])
  for corner in design.profile.corners { numbers.extend([Int(corner.x), Int(corner.y)]) }

  numbers.map(number => "{number}").join(".")
}

pub fn decode(code: Str) -> Design? {
  var numbers = List<Int>()
  for part in code.split('.') { numbers.push(try part.to_int()) }

  match numbers {
    [1, ..] => decode_design(numbers[1..], 0, unstretched)
    [2, lean, ..] => decode_design(numbers[2..], try Lean.of(lean), unstretched)
    [3, height, lean, ..] => decode_design(numbers[3..], try Lean.of(lean), try Stretch.of(height))
    else => none
  }
}

fn decode_design(numbers: [Int], lean: Lean, bud_height: Stretch) -> Design? {
  if numbers.size < 6 { return none }
  Design {
    settings: try decode_settings(numbers[..6], lean, bud_height),
    profile: try decode_profile(numbers[6..]),
  }
}

fn decode_settings(numbers: [Int], lean: Lean, bud_height: Stretch) -> Settings? {
  [generations, smallest, largest, slope, front_buds, carved] = numbers else return none
  if smallest > largest { return none }

  Settings {
    generations: try GenerationCount.of(generations),
    sizes: Sizes { smallest: try BudSize.of(smallest), largest: try BudSize.of(largest) },
    lean,
    bud_height,
    steepest_slope: try Degrees.of(slope),
    has_front_buds: front_buds != 0,
    is_carved: carved != 0,
  }
}

fn decode_profile(numbers: [Int]) -> Profile? {
  var corners = List<Corner>()
  for pair in numbers.chunks(2) {
    [x, y] = pair else return none
    corners.push(Corner { x: try Reach.of(x), y: try Height.of(y) })
  }

  Profile(corners) catch _ { return none }
}
