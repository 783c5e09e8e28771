// Writes a design as a short text, for the browser to keep or for a link to carry.
//
// It's a row of numbers with a dot between each two: the format's version, the six settings, and
// then the x and y of each corner.
import ./cluster { GenerationCount }
import ./design { Degrees, Design, Settings }
import ./profile { Corner, Height, Profile, Reach }
import ./seats { BudSize, Sizes }

const version = 1

pub fn encode(design: Design) -> Text {
  settings = design.settings
  var numbers: List<Int> = [
    version,
    settings.generations,
    settings.sizes.smallest,
    settings.sizes.largest,
    settings.steepest_slope,
    Int(settings.has_front_buds),
    Int(settings.is_carved),
  ]
  for corner in design.profile.corners { numbers.extend([Int(corner.x), Int(corner.y)]) }

  numbers.map(number => "{number}").join(".")
}

pub fn decode(code: Str) -> Design? {
  var numbers = List<Int>()
  for part in code.split('.') { numbers.push(try part.to_int()) }

  if numbers.size < 7 or numbers[0] != version { return none }
  Design { settings: try decode_settings(numbers[1..7]), profile: try decode_profile(numbers[7..]) }
}

fn decode_settings(numbers: [Int]) -> Settings? {
  [generations, smallest, largest, slope, front_buds, carved] = numbers else return none
  if smallest > largest { return none }

  Settings {
    generations: try GenerationCount.of(generations),
    sizes: Sizes { smallest: try BudSize.of(smallest), largest: try BudSize.of(largest) },
    steepest_slope: try Degrees.of(slope),
    has_front_buds: front_buds != 0,
    is_carved: carved != 0,
  }
}

fn decode_profile(numbers: [Int]) -> Profile? {
  var corners = List<Corner>()
  for pair in numbers.chunks(2) {
    [x, y] = pair else return none
    corners.push(Corner { x: try Reach.of(x), y: try Height.of(y) })
  }

  Profile(corners) catch _ { return none }
}
