// All that a person chooses: the outline, and how it buds.
import ./cluster { Cluster, GenerationCount, Growth, grow }
import ./profile { Profile }
import ./seats { Lean, Sizes }
import ./spire { Stretch, unstretched }

pub type Degrees = Int where 0 <= it <= 60

// With this much Lean, modest steps get large buds.
pub const helpful_lean = 75

pub data Settings {
  generations: GenerationCount = 3,
  sizes: Sizes = Sizes { smallest: 10, largest: 40 },
  lean: Lean = 0,
  bud_height: Stretch = unstretched,
  steepest_slope: Degrees = 30,
  has_front_buds: Bool = true,
  is_carved: Bool = true,
}

pub data Design { profile: Profile, settings: Settings }

pub fn Settings.growth(self) -> Growth {
  claim result.generations == @generations
    and result.sizes == @sizes
    and result.lean == @lean
    and result.bud_height == @bud_height
    and result.has_front_buds == @has_front_buds

  grade = F64(@steepest_slope).to_radians().tan() * 100.0
  Growth {
    generations: @generations,
    grade: grade.round().to_int_clamped(0, 1000),
    sizes: @sizes,
    lean: @lean,
    bud_height: @bud_height,
    has_front_buds: @has_front_buds,
  }
}

// The cluster leans less than `helpful_lean`, and that would give it more generations.
pub fn gains_by_leaning(cluster: Cluster) -> Bool {
  if cluster.growth.lean >= helpful_lean or cluster.ending == :complete { return false }
  leaning = grow(cluster.profile, Growth { ..cluster.growth, lean: helpful_lean })
  leaning.generations.size > cluster.generations.size
}

expect Settings { steepest_slope: 45 }.growth().grade == 100
expect Settings { steepest_slope: 30 }.growth().grade == 58

test "each slope's grade is right to a third of a degree" {
  degrees = each(0..=60)
  grade = Settings { steepest_slope: degrees }.growth().grade
  expect (F64(grade).atan2(100.0).to_degrees() - F64(degrees)).abs() < 0.3
}
