// Exact plane geometry, on a grid of billionths.
part proofs/geometry, proofs/meeting

// A start is within a billion of 0, the legs lead at most a billion from it, and the correction
// moves a corner at most a billion more.
pub type Coordinate = Int where -3_000_000_000_000_000_000 <= it <= 3_000_000_000_000_000_000

pub data Point { north: Coordinate, east: Coordinate }

pub data Segment { from: Point, to: Point }

// Rounding moves a corner by up to half a billionth each way, so legs that truly touch can end up
// a billionth apart. Legs have to be more than this far apart, north-south or east-west.
pub const clearance = 2

// A point on each of two segments: `first / whole` of the way along one, and `second / whole` of
// the way along the other.
pub spec data Spots { first: Int, second: Int, whole: Int }

// Returns that coordinate of the point `part / whole` of the way along, multiplied by `whole`.
pub spec fn along(from: Int, to: Int, part: Int, whole: Int) -> Int {
  from * (whole - part) + to * part
}

pub spec fn are_within(a: Segment, b: Segment, spots: Spots, distance: Int) -> Bool {
  north = along(b.from.north, b.to.north, spots.second, spots.whole)
    - along(a.from.north, a.to.north, spots.first, spots.whole)
  east = along(b.from.east, b.to.east, spots.second, spots.whole)
    - along(a.from.east, a.to.east, spots.first, spots.whole)
  reach = distance * spots.whole
  spots.whole > 0
    and 0 <= spots.first <= spots.whole
    and 0 <= spots.second <= spots.whole
    and -reach <= north <= reach
    and -reach <= east <= reach
}

// Returns whether the two cross, touch or come within two billionths. The figure is from
// "When legs touch" in NOTES.md, and is written out so that a change to `clearance` can't change
// what's claimed.
pub spec fn meet(a: Segment, b: Segment) -> Bool {
  any spots: Spots { are_within(a, b, spots, 2) }
}

// Segments are apart exactly when there's room between them for a line that runs north, runs east,
// or is parallel to one of them.
pub fn are_apart(a: Segment, b: Segment) -> Bool {
  claim if result { not meet(a, b) } by {
    prove every spots: Spots { not are_within(a, b, spots, clearance) } by {
      apart_everywhere(a, b, spots)
    }
  }

  claim if not result { meet(a, b) } by { meet_somewhere(a, b) }

  is_north_or_east_of(a, b)
    or is_north_or_east_of(b, a)
    or is_to_one_side(a, b)
    or is_to_one_side(b, a)
}

// For a segment and the one that follows it, returns whether they share any point but their corner.
pub spec fn overlap(a: Segment, next: Segment) -> Bool {
  any spots: Spots {
    are_within(a, next, spots, 0) and not (spots.first == spots.whole and spots.second == 0)
  }
}

// Neighbors always meet at their corner, so it's their far ends that have to keep clear.
pub spec fn doubles_back(a: Segment, next: Segment) -> Bool {
  meet(Segment { from: a.from, to: a.from }, next)
    or meet(a, Segment { from: next.to, to: next.to })
}

// If neighbors overlap, the far end of the shorter lies on the longer.
pub proof fn overlap_doubles_back(a: Segment, next: Segment) {
  require a.to == next.from
  claim if not doubles_back(a, next) { not overlap(a, next) } by {
    prove every spots: Spots {
      if are_within(a, next, spots, 0) { spots.first == spots.whole and spots.second == 0 }
    } by {
      far_end_meets(a, next, spots)
    }
  }
}

pub fn share_only_corner(a: Segment, next: Segment) -> Bool {
  require a.to == next.from
  claim result == not doubles_back(a, next)

  are_apart(dot(a.from), next) and are_apart(a, dot(next.to))
}

fn dot(point: Point) -> Segment { Segment { from: point, to: point } }

fn is_north_or_east_of(a: Segment, b: Segment) -> Bool {
  min(a.from.north, a.to.north) - max(b.from.north, b.to.north) > clearance
    or min(a.from.east, a.to.east) - max(b.from.east, b.to.east) > clearance
}

// Returns whether all of `other` is clear of the endless line through `line`.
fn is_to_one_side(line: Segment, other: Segment) -> Bool {
  margin = (i128(line.to.north - line.from.north).abs() + i128(line.to.east - line.from.east).abs())
    * clearance
  start = turn(line, other.from)
  end = turn(line, other.to)
  (start > margin and end > margin) or (start < -margin and end < -margin)
}

// Returns twice the area of the triangle that `point` makes with `line`. It's negative if the
// point is on the line's right.
fn turn(line: Segment, point: Point) -> i128 {
  i128(line.to.east - line.from.east) * (point.north - line.from.north)
    - i128(line.to.north - line.from.north) * (point.east - line.from.east)
}
