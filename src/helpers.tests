import ./deed
import ./geometry { Point }
import ./lengths { Length }
import ./traverse { Traverse }

// Reads a deed that has semicolons between its legs.
pub fn traverse_of(legs: Str) -> Traverse { Traverse(deed.read_legs(legs.replace(";", "\n"), :ft)) }

pub fn point(north: Length, east: Length) -> Point {
  Point { north: north.units, east: east.units }
}
