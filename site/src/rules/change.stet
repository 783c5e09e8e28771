// A change that someone is in the middle of making. It's kept apart from the design until they let
// go, so that it can be shown as it goes, dropped at any moment, and undone in one step.
import ./corner_edits { add_corner, move_corner, remove_corner }
import ./design { Design, Settings }
import ./joins { fitted, joins_of }
import ./profile { Corner }
import ./redraw { redraw }
import ./stroke { read_trail }
import ./stroke/trail { Spot }

pub type Change =
  | stroke(trail: List<Spot>)
  | move_corner(index: Int, to: Corner)
  | add_corner(index: Int, at: Corner)
  | remove_corner(index: Int)
  | settings(Settings)
  | whole(Design)

// This fails with a Flaw if the change wouldn't leave a tower.
pub fn Change.applied_to(self, design: Design) -> Design {
  profile = match self {
    :stroke(trail) => redraw(
      design.profile,
      stroke_on(design, trail) else return design,
      design.settings.growth().grade,
    )
    :move_corner(index, to) => move_corner(design.profile, index, to)
    :add_corner(index, at) => add_corner(design.profile, index, at)
    :remove_corner(index) => remove_corner(design.profile, index)
    :settings(settings) => return Design { ..design, settings }
    :whole(other) => return other
  }

  Design { ..design, profile }
}

// The part of the outline that the change is working on, to point out on every spire.
pub fn Change.stretch(self, design: Design) -> List<Corner> {
  :stroke(trail) = self else return []
  drawn = stroke_on(design, trail) else return []
  fitted(drawn, design.profile, design.settings.growth().grade).fresh
}

// A trail from one ledge to the next is a wall, however little it rises.
fn stroke_on(design: Design, trail: [Spot]) -> List<Corner>? {
  ends = [try trail.first(), try trail.last()].map(spot => Corner(spot.x.abs(), spot.y))
  [low, high] = ends.sorted_by(corner => corner.y) else panic("a trail has two ends")
  joins = joins_of(low, high, design.profile, design.settings.growth().grade)
  read_trail(trail, is_wall: joins.lower is not none and joins.upper is not none)
}
