// A change that someone is in the middle of making. It's kept apart from the design until they let
// go, so that it can be shown as it goes, dropped at any moment, and undone in one step.
import ./corner_edits { add_corner, move_corner, remove_corner }
import ./design { Design, Settings }
import ./joins { fitted }
import ./profile { Corner }
import ./redraw { redraw }
import ./stroke { read_trail }
import ./stroke/trail { Spot }

pub type Change =
  | stroke(trail: List<Spot>)
  | move_corner(index: Int, to: Corner)
  | add_corner(index: Int, at: Corner)
  | remove_corner(index: Int)
  | settings(Settings)
  | whole(Design)

// This fails with a Flaw if the change wouldn't leave a tower.
pub fn Change.applied_to(self, design: Design) -> Design {
  profile = match self {
    :stroke(trail) => {
      grade = design.settings.growth().grade
      drawn = read_trail(trail, design.profile, grade) else return design
      redraw(design.profile, drawn, grade)
    }
    :move_corner(index, to) => move_corner(design.profile, index, to)
    :add_corner(index, at) => add_corner(design.profile, index, at)
    :remove_corner(index) => remove_corner(design.profile, index)
    :settings(settings) => return Design { ..design, settings }
    :whole(other) => return other
  }

  Design { ..design, profile }
}

// The corners that a stroke is putting into the outline, to point out on every spire.
pub fn Change.fresh(self, design: Design) -> List<Corner> {
  :stroke(trail) = self else return []
  grade = design.settings.growth().grade
  drawn = read_trail(trail, design.profile, grade) else return []
  fitted(drawn, design.profile, grade).fresh
}
