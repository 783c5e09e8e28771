// Distances on the pad.
import ./profile { Corner }

pub fn distance(from: Corner, to: Corner) -> F64 { F64(to.x - from.x).hypot(F64(to.y - from.y)) }

// This is exact, so a claim can compare distances by it.
pub fn squared_distance(a: Corner, b: Corner) -> Int {
  (across, up) = (Int(a.x) - b.x, Int(a.y) - b.y)
  across * across + up * up
}

pub fn distance_to_edge(corner: Corner, from: Corner, to: Corner) -> F64 {
  (edge_x, edge_y) = (F64(to.x - from.x), F64(to.y - from.y))
  (x, y) = (F64(corner.x - from.x), F64(corner.y - from.y))
  if from == to { return x.hypot(y) }

  along = ((x * edge_x + y * edge_y) / (edge_x * edge_x + edge_y * edge_y)).clamp(0.0, 1.0)
  (x - along * edge_x).hypot(y - along * edge_y)
}
