// Shows that keeping the corners to a billionth never hides a touch. Only claims use this module.
// This file holds for any boundary. The files in unrounded/ apply it to the adjusted boundary and
// to the rough one.
part unrounded/adjusted, unrounded/rough, proofs/unrounded

import ./compass { Start }
import ./geometry { Point, Segment, Spots, along }
import ./lengths { fine_per_billionth }
import ./parcel
import ./traverse { Traverse }

// A point in billionths, multiplied by a scale that makes it whole.
pub spec data ExactPoint { north: Int, east: Int }

pub spec data ExactLeg { from: ExactPoint, to: ExactPoint }

pub spec fn coincide(a: ExactLeg, b: ExactLeg, spots: Spots) -> Bool {
  spots.whole > 0
    and 0 <= spots.first <= spots.whole
    and 0 <= spots.second <= spots.whole
    and along(a.from.north, a.to.north, spots.first, spots.whole)
      == along(b.from.north, b.to.north, spots.second, spots.whole)
    and along(a.from.east, a.to.east, spots.first, spots.whole)
      == along(b.from.east, b.to.east, spots.second, spots.whole)
}

// Returns whether legs `i` and `j` share the point at `spots`, and that isn't the corner between
// them.
pub spec fn intersect_at(corners: [ExactPoint], i: Int, j: Int, spots: Spots) -> Bool {
  count = corners.size - 1
  if not (0 <= i < count and 0 <= j < count and i != j) { return false }
  a = ExactLeg { from: corners[i], to: corners[i + 1] }
  b = ExactLeg { from: corners[j], to: corners[j + 1] }
  coincide(a, b, spots)
    and not ((j == i + 1 or (i == count - 1 and j == 0))
      and spots.first == spots.whole
      and spots.second == 0)
    and not ((i == j + 1 or (j == count - 1 and i == 0))
      and spots.first == 0
      and spots.second == spots.whole)
}

pub spec fn intersects_any(corners: [ExactPoint], index: Int) -> Bool {
  any other in 0..corners.size - 1 {
    any spots: Spots { intersect_at(corners, index, other, spots) }
  }
}

// Returns whether the point is within a billionth of the exact one.
spec fn is_kept_as(exact: ExactPoint, point: Point, scale: Int) -> Bool {
  -scale <= point.north * scale - exact.north <= scale
    and -scale <= point.east * scale - exact.east <= scale
}

// Returns whether each leg that intersects another is still too close to one, once it's kept.
pub spec fn hides_no_touch(exact: [ExactPoint], kept: [Point]) -> Bool {
  every index in 0..exact.size - 1 {
    if intersects_any(exact, index) {
      any other in 0..kept.size - 1 { parcel.are_too_close(kept, index, other) }
    }
  }
}

proof fn rounding_hides_no_touch(exact: [ExactPoint], kept: [Point], scale: Int) {
  require exact.size == kept.size, exact.size > 0, exact[0] == exact[exact.size - 1]
  require scale > 0, every at, corner in kept { is_kept_as(exact[at], corner, scale) }
  claim hides_no_touch(exact, kept)

  prove every i in 0..exact.size - 1 {
    every j in 0..exact.size - 1 {
      every spots: Spots {
        if intersect_at(exact, i, j, spots) { parcel.are_too_close(kept, i, j) }
      }
    }
  } by {
    intersecting_legs_stay_too_close(exact, kept, scale, i, j, spots)
  }
}
