// A change that someone is in the middle of making. It's kept apart from the design until they let
// go, so that it can be shown as it goes, dropped at any moment, and undone in one step.
import ./design { Design }
import ./profile { Corner }
import ./redraw { redraw }
import ./stroke { Spot, read_trail }

pub type Change = stroke(trail: List<Spot>) | whole(Design)

// This fails with a Flaw if the change wouldn't leave a tower.
pub fn Change.applied_to(self, design: Design) -> Design {
  match self {
    :stroke(trail) => {
      stroke = read_trail(trail) else return design
      Design { ..design, profile: redraw(design.profile, stroke) }
    }
    :whole(other) => other
  }
}

// The part of the outline that the change is working on, to point out on every spire.
pub fn Change.stretch(self) -> List<Corner> {
  match self {
    :stroke(trail) => read_trail(trail) else []
    else => []
  }
}
