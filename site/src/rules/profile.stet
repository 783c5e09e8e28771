// A profile is the right half of a tower's outline, from its foot on the ground to its tip on the
// axis. It may lean out as well as in, but it never turns downward, so it can't cross itself.

pub const max_reach = 360
pub const max_height = 1000
pub const min_foot = 10
pub const min_height = 100

// A corner that's this low seems to be on the ground, since the gap is about 1 mm on A4 paper.
const base_height = 5

// Every corner is repeated in thousands of spires, so this keeps the page quick.
pub const max_corners = 300

pub type Reach = Int where 0 <= it <= max_reach
pub type Height = Int where 0 <= it <= max_height

// `x` is measured out from the axis, and `y` up from the ground.
pub data Corner { x: Reach, y: Height }

// The nearest corner to this position that's within the limits.
pub fn Corner.new(x: Int, y: Int) -> Corner {
  Corner { x: x.clamp(0, max_reach), y: y.clamp(0, max_height) }
}

pub table Flaw   | advice: Str {
  no_foot        | "The tower needs a foot to stand on. Start further from the center line."
  no_tip         | "The outline has to end on the center line."
  too_short      | "That would leave almost no tower. End the line higher up."
  turns_downward | "The outline can't turn downward."
  too_detailed   | "The outline can't hold more corners. Redraw a busy stretch more simply."
}

pub type Profile { pub readonly corners: List<Corner> }
  claim 2 <= @corners.size <= max_corners
  claim @corners[0].y == 0 and @corners[0].x >= min_foot and @corners[1].y > 0
  claim @corners[@corners.size - 1].x == 0 and @corners[@corners.size - 1].y >= min_height
  claim every later in 0..@corners.size {
    every earlier in 0..later { @corners[earlier].y <= @corners[later].y }
  }

pub fn Profile.new(take corners: List<Corner>) -> Profile {
  claim if succeeds { result.corners == corners }

  // No valid outline is refused.
  claim every valid: Profile {
    if valid.corners == corners { succeeds }
  }

  if corners.size > max_corners { fail Flaw.too_detailed }
  if corners.size < 2 or corners[corners.size - 1].y < min_height { fail Flaw.too_short }
  if corners[0].y != 0 or corners[0].x < min_foot or corners[1].y == 0 { fail Flaw.no_foot }
  if corners[corners.size - 1].x != 0 { fail Flaw.no_tip }
  for i in 1..corners.size {
    if corners[i - 1].y > corners[i].y { fail Flaw.turns_downward }
  }

  Profile { corners }
}

// Half the width of the tower's base.
pub fn Profile.foot(self) -> Reach {
  // If more of the tower than this seemed to touch the ground, a bud could overhang its ledge.
  claim every corner in @corners { corner.y > 5 or corner.x <= result }
  claim any corner in @corners { corner.y <= 5 and corner.x == result }
  claim result >= min_foot

  var foot = @corners[0].x
  for corner in @corners {
    if corner.y <= base_height { foot = max(foot, corner.x) }
  }

  foot
}

pub fn Profile.height(self) -> Height { @corners[@corners.size - 1].y }

// Half the tower's width where it's widest.
pub fn Profile.reach(self) -> Reach {
  @corners.map(corner => corner.x).max() else panic("a profile has corners")
}
