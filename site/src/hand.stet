// The state of the hand that works on the pad: its tool, its pointer and the corner that it has
// picked. It turns presses, drags and keys into changes for the studio.
import ./rules/corner_edits { can_remove_corner, hold_at }
import ./rules/profile { Corner }
import ./rules/snapping { axis_snap }
import ./rules/stroke/trail { Spot }
import ./studio

pub table Tool | label: Str {
  pencil       | "Draw"
  corners      | "Corners"
}

// A pointer that's down, where it was pressed, and where the corner that it holds was then.
data Grip { pointer: Int, start: Spot, held: Corner }

pub var tool = Tool.pencil
var grip: Grip? = none
var last_picked: Int? = none

// Undo, or another tower, may leave fewer corners than there were when one was picked.
pub live picked: Int? = match @last_picked {
  some(index) if @tool == :corners and index < studio.design.profile.corners.size => index
  else => none
}

pub live can_remove = @picked is some(index) and can_remove_corner(studio.design.profile, index)

pub fn choose(tool: Tool) {
  studio.cancel()
  @tool = tool
  @last_picked = none
}

// `reach` is how near a press has to be to take hold of the outline. While one pointer is down any
// others, such as a resting palm, are ignored.
pub fn press(pointer: Int, spot: Spot, reach: F64) {
  if @grip is some(grip) and grip.pointer != pointer { return }
  studio.cancel()

  var held = Corner(spot.x.abs(), spot.y)
  match @tool {
    :pencil => studio.preview(:stroke([spot]))
    :corners => held = take_hold(held, reach)
  }

  @grip = Grip { pointer, start: spot, held }
}

// Picks the corner that's near `at`, or makes one on the edge there, and returns where it is.
fn take_hold(at: Corner, reach: F64) -> Corner {
  @last_picked = none
  match hold_at(studio.design.profile, at, reach) {
    some(:corner(index)) => {
      corner = studio.design.profile.corners[index]
      @last_picked = index
      studio.preview(:move_corner(index, corner))
      return corner
    }
    some(:edge(index)) => {
      @last_picked = index
      studio.preview(:add_corner(index, at))
    }
    none => {}
  }

  at
}

pub fn drag(pointer: Int, spot: Spot) {
  Grip { pointer: holder, start, held } = @grip else return
  if pointer != holder { return }

  outward = if start.x < 0 { start.x - spot.x } else { spot.x - start.x }
  x = held.x + outward

  // A corner by the axis is on both halves at once, so it can be pulled out into either.
  has_changed_half = held.x <= axis_snap and x < -axis_snap
  to = Corner(if has_changed_half { -x } else { x }, held.y + spot.y - start.y)
  match studio.pending {
    some(:stroke(trail)) => studio.preview(:stroke(trail + [spot]))
    some(:move_corner(index, _)) => studio.preview(:move_corner(index, to))
    some(:add_corner(index, _)) => studio.preview(:add_corner(index, to))
    else => {}  // The change was dropped, as by Escape.
  }
}

pub fn release(pointer: Int, is_finished: Bool) {
  if @grip?.pointer != pointer { return }
  @grip = none
  if is_finished { studio.commit() } else { studio.cancel() }
}

// The rest do by keys what the pointer does. Each waits for a drag to end, since the corners are
// numbered differently while one is being added.

pub fn pick_along(steps: Int) {
  if studio.pending is not none { return }
  last = studio.design.profile.corners.size - 1
  @last_picked = if @picked is some(index) { (index + steps).clamp(0, last) } else { 0 }
}

pub fn nudge(right: Int, up: Int) {
  index = picked_at_rest() else return
  corner = studio.design.profile.corners[index]
  studio.make(:move_corner(index, Corner(corner.x + right, corner.y + up)))
}

// Adds a corner halfway along the edge above the picked one, or below it if it's the tip.
pub fn split_edge() {
  from = picked_at_rest() else return
  corners = studio.design.profile.corners
  index = min(from + 1, corners.size - 1)
  (below, above) = (corners[index - 1], corners[index])
  studio.make(:add_corner(index, Corner((below.x + above.x) / 2, (below.y + above.y) / 2)))
  @last_picked = index
}

pub fn remove_picked() {
  index = picked_at_rest() else return
  if @can_remove { studio.make(:remove_corner(index)) }
}

fn picked_at_rest() -> Int? {
  if studio.pending is none { @picked } else { none }
}
