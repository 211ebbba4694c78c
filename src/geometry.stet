// Exact plane geometry, on a grid of billionths.

// A start is within a billion of 0, the legs lead at most a billion from it, and the correction
// moves a corner at most a billion more.
pub type Coordinate = Int where -3_000_000_000_000_000_000 <= it <= 3_000_000_000_000_000_000

pub data Point { north: Coordinate, east: Coordinate }
