// All that a person chooses: the outline, and how it buds.
import ./cluster { GenerationCount, Growth }
import ./profile { Profile }
import ./seats { Sizes }

pub type Degrees = Int where 0 <= it <= 60

pub data Settings {
  generations: GenerationCount = 3,
  sizes: Sizes = Sizes { smallest: 10, largest: 40 },
  steepest_slope: Degrees = 30,
  has_front_buds: Bool = true,
  is_carved: Bool = true,
}

pub data Design { profile: Profile, settings: Settings }

pub fn Settings.growth(self) -> Growth {
  grade = F64(@steepest_slope).to_radians().tan() * 100.0
  Growth {
    generations: @generations,
    grade: grade.round().to_int_clamped(0, 1000),
    sizes: @sizes,
    has_front_buds: @has_front_buds,
  }
}

expect Settings { steepest_slope: 45 }.growth().grade == 100
expect Settings { steepest_slope: 30 }.growth().grade == 58
