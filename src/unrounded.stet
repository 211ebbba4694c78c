// Shows that keeping the corners to a billionth never hides a touch. Only claims use this module.
import ./compass { Start }
import ./geometry { Point, Segment, Spots, along }
import ./lengths { fine_per_billionth }
import ./parcel
import ./traverse { Traverse }

// A point in billionths, multiplied by a scale that makes it whole.
pub spec data ExactPoint { north: Int, east: Int }

pub spec data ExactLeg { from: ExactPoint, to: ExactPoint }

pub spec fn scale_of(traverse: Traverse) -> Int { traverse.perimeter.units * fine_per_billionth }

// Returns where the compass rule puts the corner after `count` legs, with nothing rounded.
pub spec fn exact_corner(traverse: Traverse, start: Start, count: Int) -> ExactPoint {
  steps = traverse.steps[..min(max(count, 0), traverse.steps.size)]
  length = steps.sum(step => step.length.units)
  perimeter = traverse.perimeter.units
  ExactPoint {
    north: start.north.units * scale_of(traverse)
      + steps.sum(step => step.offset.north) * perimeter
      - traverse.gap.north * length,
    east: start.east.units * scale_of(traverse)
      + steps.sum(step => step.offset.east) * perimeter
      - traverse.gap.east * length,
  }
}

pub spec fn exact_leg(traverse: Traverse, start: Start, index: Int) -> ExactLeg {
  ExactLeg {
    from: exact_corner(traverse, start, index),
    to: exact_corner(traverse, start, index + 1),
  }
}

pub spec fn coincide(a: ExactLeg, b: ExactLeg, spots: Spots) -> Bool {
  spots.whole > 0
    and 0 <= spots.first <= spots.whole
    and 0 <= spots.second <= spots.whole
    and along(a.from.north, a.to.north, spots.first, spots.whole)
      == along(b.from.north, b.to.north, spots.second, spots.whole)
    and along(a.from.east, a.to.east, spots.first, spots.whole)
      == along(b.from.east, b.to.east, spots.second, spots.whole)
}

// Legs `i` and `j` of `count` are `a` and `b`. Returns whether they share the point at `spots`, and
// that isn't the corner between them.
pub spec fn legs_share(a: ExactLeg, b: ExactLeg, count: Int, i: Int, j: Int, spots: Spots) -> Bool {
  0 <= i < count
    and 0 <= j < count
    and i != j
    and coincide(a, b, spots)
    and not ((j == i + 1 or (i == count - 1 and j == 0))
      and spots.first == spots.whole
      and spots.second == 0)
    and not ((i == j + 1 or (j == count - 1 and i == 0))
      and spots.first == 0
      and spots.second == spots.whole)
}

pub spec fn share_point(traverse: Traverse, start: Start, i: Int, j: Int, spots: Spots) -> Bool {
  (a, b) = (exact_leg(traverse, start, i), exact_leg(traverse, start, j))
  legs_share(a, b, traverse.steps.size, i, j, spots)
}

pub spec fn offends(traverse: Traverse, start: Start, index: Int) -> Bool {
  any other in 0..traverse.steps.size {
    any spots: Spots { share_point(traverse, start, index, other, spots) }
  }
}

pub proof fn no_touch_is_hidden(traverse: Traverse, start: Start, corners: [Point]) {
  require corners.size == traverse.steps.size + 1
  require every count, corner in corners {
    compass.follows_rule(traverse, traverse.steps[..count], start.point(), corner, 1)
  }

  claim every index in 0..traverse.steps.size {
    if offends(traverse, start, index) {
      any other in 0..traverse.steps.size { parcel.are_too_close(corners, index, other) }
    }
  }

  prove every i in 0..traverse.steps.size {
    every j in 0..traverse.steps.size {
      every spots: Spots {
        if share_point(traverse, start, i, j, spots) { parcel.are_too_close(corners, i, j) }
      }
    }
  } by {
    kept_legs_touch(traverse, start, corners, i, j, spots)
  }
}

// Returns where the first `count` calls lead, in fine units. The last leg ends on the start.
pub spec fn rough_corner(traverse: Traverse, count: Int) -> ExactPoint {
  if not (0 < count < traverse.steps.size) { return ExactPoint { north: 0, east: 0 } }
  ExactPoint {
    north: traverse.steps[..count].sum(step => step.offset.north),
    east: traverse.steps[..count].sum(step => step.offset.east),
  }
}

pub spec fn rough_leg(traverse: Traverse, index: Int) -> ExactLeg {
  ExactLeg { from: rough_corner(traverse, index), to: rough_corner(traverse, index + 1) }
}

pub spec fn share_rough_point(traverse: Traverse, i: Int, j: Int, spots: Spots) -> Bool {
  legs_share(rough_leg(traverse, i), rough_leg(traverse, j), traverse.steps.size, i, j, spots)
}

pub spec fn rough_leg_offends(traverse: Traverse, index: Int) -> Bool {
  any other in 0..traverse.steps.size {
    any spots: Spots { share_rough_point(traverse, index, other, spots) }
  }
}

pub proof fn no_rough_touch_is_hidden(traverse: Traverse, corners: [Point]) {
  require corners.size == traverse.steps.size + 1
  require every count, corner in corners {
    is_kept_as(rough_corner(traverse, count), corner, fine_per_billionth)
  }

  claim every index in 0..traverse.steps.size {
    if rough_leg_offends(traverse, index) {
      any other in 0..traverse.steps.size { parcel.are_too_close(corners, index, other) }
    }
  }

  prove every i in 0..traverse.steps.size {
    every j in 0..traverse.steps.size {
      every spots: Spots {
        if share_rough_point(traverse, i, j, spots) { parcel.are_too_close(corners, i, j) }
      }
    }
  } by {
    kept_pair_touches(
      rough_leg(traverse, i),
      rough_leg(traverse, j),
      corners,
      fine_per_billionth,
      i,
      j,
      spots,
    )
  }
}

// Returns whether the point is within a billionth of the exact one.
spec fn is_kept_as(exact: ExactPoint, point: Point, scale: Int) -> Bool {
  -scale <= point.north * scale - exact.north <= scale
    and -scale <= point.east * scale - exact.east <= scale
}

spec fn leg_is_kept_as(exact: ExactLeg, leg: Segment, scale: Int) -> Bool {
  scale > 0 and is_kept_as(exact.from, leg.from, scale) and is_kept_as(exact.to, leg.to, scale)
}

proof fn kept_legs_touch(
  traverse: Traverse,
  start: Start,
  corners: [Point],
  i: Int,
  j: Int,
  spots: Spots,
) {
  require corners.size == traverse.steps.size + 1, share_point(traverse, start, i, j, spots)
  require every count, corner in corners {
    is_kept_as(exact_corner(traverse, start, count), corner, scale_of(traverse))
  }

  claim parcel.are_too_close(corners, i, j)

  // The unrounded boundary closes too, so its last leg joins its first.
  prove exact_corner(traverse, start, traverse.steps.size) == exact_corner(traverse, start, 0)

  (exact_a, exact_b) = (exact_leg(traverse, start, i), exact_leg(traverse, start, j))
  kept_pair_touches(exact_a, exact_b, corners, scale_of(traverse), i, j, spots)
}

proof fn kept_pair_touches(
  exact_a: ExactLeg,
  exact_b: ExactLeg,
  corners: [Point],
  scale: Int,
  i: Int,
  j: Int,
  spots: Spots,
) {
  require legs_share(exact_a, exact_b, corners.size - 1, i, j, spots)
  require leg_is_kept_as(exact_a, Segment { from: corners[i], to: corners[i + 1] }, scale)
  require leg_is_kept_as(exact_b, Segment { from: corners[j], to: corners[j + 1] }, scale)
  require if parcel.follows(corners, i, j) { exact_a.to == exact_b.from }
  require if parcel.follows(corners, j, i) { exact_b.to == exact_a.from }
  claim parcel.are_too_close(corners, i, j)

  a = Segment { from: corners[i], to: corners[i + 1] }
  b = Segment { from: corners[j], to: corners[j + 1] }
  if parcel.follows(corners, i, j) {
    kept_neighbors_double_back(exact_a, exact_b, a, b, scale, spots)
  } else if parcel.follows(corners, j, i) {
    swapped = Spots { first: spots.second, second: spots.first, whole: spots.whole }
    kept_neighbors_double_back(exact_b, exact_a, b, a, scale, swapped)
  } else {
    kept_legs_meet(exact_a, exact_b, a, b, scale, spots)
  }
}

// The far end of the shorter leg lies on the longer.
proof fn kept_neighbors_double_back(
  exact_a: ExactLeg,
  exact_next: ExactLeg,
  a: Segment,
  next: Segment,
  scale: Int,
  spots: Spots,
) {
  require leg_is_kept_as(exact_a, a, scale), leg_is_kept_as(exact_next, next, scale)
  require exact_a.to == exact_next.from, coincide(exact_a, exact_next, spots)
  require not (spots.first == spots.whole and spots.second == 0)
  claim geometry.doubles_back(a, next)

  back = spots.whole - spots.first
  if back >= spots.second {
    exact_end = ExactLeg { from: exact_a.from, to: exact_a.from }
    end = Segment { from: a.from, to: a.from }
    kept_legs_meet(exact_end, exact_next, end, next, scale, Spots {
      first: 0,
      second: spots.second,
      whole: back,
    })
  } else {
    exact_end = ExactLeg { from: exact_next.to, to: exact_next.to }
    end = Segment { from: next.to, to: next.to }
    kept_legs_meet(exact_a, exact_end, a, end, scale, Spots {
      first: spots.second - back,
      second: 0,
      whole: spots.second,
    })
  }
}

// Each leg has moved by at most a billionth, so the same spots are now at most two apart.
proof fn kept_legs_meet(
  exact_a: ExactLeg,
  exact_b: ExactLeg,
  a: Segment,
  b: Segment,
  scale: Int,
  spots: Spots,
) {
  require leg_is_kept_as(exact_a, a, scale), leg_is_kept_as(exact_b, b, scale)
  require coincide(exact_a, exact_b, spots)
  claim geometry.meet(a, b)

  spot_stays_near(
    exact_a.from.north, exact_a.to.north, a.from.north, a.to.north, spots.first, spots.whole, scale,
  )
  spot_stays_near(
    exact_b.from.north, exact_b.to.north, b.from.north, b.to.north, spots.second, spots.whole,
    scale,
  )
  spot_stays_near(
    exact_a.from.east, exact_a.to.east, a.from.east, a.to.east, spots.first, spots.whole, scale,
  )
  spot_stays_near(
    exact_b.from.east, exact_b.to.east, b.from.east, b.to.east, spots.second, spots.whole, scale,
  )
}

proof fn spot_stays_near(
  exact_from: Int,
  exact_to: Int,
  from: Int,
  to: Int,
  part: Int,
  whole: Int,
  scale: Int,
) {
  require 0 <= part <= whole
  require -scale <= from * scale - exact_from <= scale, -scale <= to * scale - exact_to <= scale
  claim -scale * whole
    <= along(from, to, part, whole) * scale - along(exact_from, exact_to, part, whole)
    <= scale * whole
}
