// A tower with all of its buds. The claims on Cluster are the rules that the page has to keep.
import ./generation {
  count_buds, descends_from, due_count, is_stretched, is_symmetric, is_whole, next_generation,
}
import ./ledges { Grade }
import ./profile { Profile }
import ./seats { Lean, Seat, Sizes, are_apart, are_seats_of, find_seats }
import ./spire { Spire, Stretch, full_scale, is_large_enough, main_tower }

// More than this would be too slow to redraw.
pub const max_spires = 3000

pub type GenerationCount = Int where 0 <= it <= 4

pub data Growth {
  generations: GenerationCount,
  grade: Grade,
  sizes: Sizes,
  lean: Lean,
  bud_height: Stretch,
  has_front_buds: Bool,
}

// Why there are no more generations.
pub type Ending = complete | no_seats | too_small | too_many

// The first of the `generations` is the main tower, by itself.
pub type Cluster {
  pub readonly profile: Profile,
  pub readonly growth: Growth,
  pub readonly seats: List<Seat>,
  pub readonly generations: List<List<Spire>>,
  pub readonly ending: Ending,
}
  claim @generations.size >= 1 and @generations[0] == [main_tower]
  // Every bud has one parent, is smaller than it, and stands on one of its ledges, with no more of
  // its base in the wall than Lean allows.
  claim every number in 1..@generations.size {
    every bud in @generations[number] {
      descends_from(bud, @generations[number - 1], @seats, @profile.foot(), @growth.lean)
    }
  }
  // The main tower isn't stretched. A bud gets the Bud height, or all of it that leaves it shorter
  // than its parent.
  claim main_tower.stretch == 100 and every number in 1..@generations.size {
    every bud in @generations[number] {
      is_stretched(bud, @generations[number - 1], @growth.bud_height)
    }
  }
  // No bud is missing, and none is there twice.
  claim every number in 1..@generations.size {
    is_whole(@generations[number], @generations[number - 1], @seats, @growth.has_front_buds)
  }
  // The ledges that show, and have the width and the headroom for a bud, have one seat each.
  claim are_seats_of(@seats, @profile, @growth.grade, @growth.sizes, @growth.lean)
    and are_apart(@seats)
  // With no Lean, every bud stands free.
  claim @growth.lean > 0 or every seat in @seats { not seat.leans }
  // The left and right halves hold the same number of spires in each generation.
  claim every spires in @generations { is_symmetric(spires) }
  // No spire is under 1.5% of the main tower, and there are at most 3,000. The README's numbers are
  // written out, so that a slip in the code's own limits can't change the claims too.
  claim every spires in @generations {
    every spire in spires { spire.scale * 1000 >= 15 * full_scale }
  }
  claim spires_in(@generations) <= 3000
  // It has the generations that were asked for, or else fewer, and gives the true reason.
  claim @generations.size <= @growth.generations + 1
  claim (@ending == :complete) == (@generations.size == @growth.generations + 1)
  claim is_reason(@ending, @generations, @seats, @growth.has_front_buds)

spec fn spires_in(generations: [List<Spire>]) -> Int { generations.sum(spires => Int(spires.size)) }

spec fn is_reason(
  ending: Ending,
  generations: [List<Spire>],
  seats: [Seat],
  has_front_buds: Bool,
) -> Bool {
  youngest = generations.last() else return false
  match ending {
    :complete => true
    :no_seats => seats.is_empty()
    :too_small => not seats.is_empty() and every parent in youngest {
      every seat in seats { not is_large_enough(parent, seat) }
    }
    :too_many => spires_in(generations) + due_count(youngest, seats, has_front_buds) > 3000
  }
}

pub fn grow(profile: Profile, growth: Growth) -> Cluster {
  claim result.profile == profile and result.growth == growth

  seats = find_seats(profile, growth.grade, growth.sizes, growth.lean)
  var generations: List<List<Spire>> = [[main_tower]]
  var ending = Ending.complete, total = 1
  for number in 0..growth.generations {
    invariant generations.size == number + 1 and total == spires_in(generations) <= max_spires

    count = count_buds(generations[number], seats, growth.has_front_buds)
    total += count

    // A generation is grown whole or not at all, so that no part of the cluster is favored.
    if count == 0 or total > max_spires {
      ending = if seats.is_empty() {
        :no_seats
      } else if count == 0 {
        :too_small
      } else {
        :too_many
      }

      break
    }

    buds = next_generation(
      generations[number],
      seats,
      profile.foot(),
      growth.lean,
      growth.bud_height,
      growth.has_front_buds,
    )
    generations.push(buds)
  }

  Cluster { profile, growth, seats, generations, ending }
}

pub fn Cluster.spire_count(self) -> Int {
  claim result == spires_in(@generations)

  @generations.sum(spires => Int(spires.size))
}

// No spire has two buds in one place.
pub proof fn siblings_stand_apart(cluster: Cluster, number: Int, one: Int, other: Int) {
  require 1 <= number < cluster.generations.size

  spec buds = cluster.generations[number]

  require 0 <= one < other < buds.size
  require buds[one].origin?.parent == buds[other].origin?.parent

  claim buds[one].x != buds[other].x or buds[one].y != buds[other].y

  // They're on different seats, which differ in height, or else on different faces.
  if buds[one].origin is some(first) and buds[other].origin is some(second) {
    prove first != second
    prove first.seat == second.seat or cluster.seats[first.seat].y != cluster.seats[second.seat].y
    prove cluster.seats[first.seat].x > 0
  }
}
