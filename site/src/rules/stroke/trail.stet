// A trail is the list of spots that the pointer has been through while it was down.
import ../snapping { axis_snap }

// A spot may be on either side of the axis, and perhaps off the pad.
pub data Spot { x: Int, y: Int }

// How far out it is, to the left or right, or 0 if it's taken to be on the axis.
pub fn Spot.reach(self) -> Int {
  if @x.abs() > axis_snap { @x } else { 0 }
}
