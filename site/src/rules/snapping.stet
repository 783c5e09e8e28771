// A hand is never exact, so what's drawn close to the axis or the ground is taken to be on it.

// How far to either side of the axis still counts as on it. A stroke that ends there makes a tip.
pub const axis_snap = 10

// How far above the ground still counts as on it. A stroke that starts there makes a foot.
pub const ground_snap = 12
