// Stone is painted a whole spire at a time, each over those behind it.
import ../rules/profile { Profile }
import ./layers { Layer }

pub type Half = left | right

// A spire to paint, and the half of the picture that it's kept to, if it has to be cut.
pub data Coat { layer: Layer, half: Half? = none }

// The coats that give the right half as the layers have it, and the left as its mirror image.
//
// A cut can leave a faint seam, so there are as few as can be. That relies on one fact: whatever a
// spire has across the axis lies within its twin.
pub fn coats_of(layers: [Layer], profile: Profile) -> List<Coat> {
  reach = F64(profile.reach())
  var coats = List<Coat>()
  for i, layer in layers {
    twin = Layer { ..layer, x: -layer.x }
    crosses_axis = layer.x.abs() < reach * layer.scale
    if layer.x == 0.0 {
      coats.push(Coat { layer })
    } else if layer.x > 0.0 {
      coats.push(Coat { layer: twin })
      coats.push(Coat { layer, half: if crosses_axis { :right } else { none } })
    } else if crosses_axis and not layers[i + 1..].has(twin) {
      coats.push(Coat { layer: twin, half: :left })
      coats.push(Coat { layer, half: :right })
    }
  }

  coats
}
