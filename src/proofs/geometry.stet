part of geometry

proof fn apart_everywhere(a: Segment, b: Segment, spots: Spots) {
  require is_north_or_east_of(a, b)
    or is_north_or_east_of(b, a)
    or is_to_one_side(a, b)
    or is_to_one_side(b, a)
  claim not are_within(a, b, spots, clearance)

  swapped = Spots { first: spots.second, second: spots.first, whole: spots.whole }

  // If `a` is wholly north or east of `b`, so is each point on it.
  if is_north_or_east_of(a, b) { clear_of_box(a, b, spots) }

  // Each test is also made the other way round.
  if is_north_or_east_of(b, a) { clear_of_box(b, a, swapped) }
  if is_to_one_side(a, b) { clear_of_line(a, b, spots) }
  if is_to_one_side(b, a) { clear_of_line(b, a, swapped) }
}

proof fn between_ends(from: Int, to: Int, part: Int, whole: Int) {
  require 0 <= part <= whole
  claim min(from, to) * whole <= along(from, to, part, whole) <= max(from, to) * whole
}

proof fn clear_of_box(a: Segment, b: Segment, spots: Spots) {
  require is_north_or_east_of(a, b)
  claim not are_within(a, b, spots, clearance)
}

proof fn product_is_bounded(factor: Int, amount: Int, reach: Int) {
  require -reach <= amount <= reach
  claim -max(factor, -factor) * reach <= factor * amount <= max(factor, -factor) * reach
}

// A point's `turn` changes evenly along b, and is 0 all along a. So at b's spot it's beyond the
// margin, though that spot is too near a's for it to be.
proof fn clear_of_line(a: Segment, b: Segment, spots: Spots) {
  require is_to_one_side(a, b)
  claim not are_within(a, b, spots, clearance)

  if are_within(a, b, spots, clearance) {
    north = along(b.from.north, b.to.north, spots.second, spots.whole)
      - along(a.from.north, a.to.north, spots.first, spots.whole)
    east = along(b.from.east, b.to.east, spots.second, spots.whole)
      - along(a.from.east, a.to.east, spots.first, spots.whole)
    rise = a.to.north - a.from.north
    run = a.to.east - a.from.east
    start = turn(a, b.from)
    end = turn(a, b.to)
    margin = (max(rise, -rise) + max(run, -run)) * clearance

    // The turn at the spot on `b` depends only on how far that is from the spot on `a`.
    prove along(start, end, spots.second, spots.whole) == run * north - rise * east

    // Each of those two products has its own bound.
    product_is_bounded(run, north, clearance * spots.whole)

    // The two bounds add up to the margin.
    product_is_bounded(rise, east, clearance * spots.whole)
    between_ends(start, end, spots.second, spots.whole)
    prove min(start, end) > margin or max(start, end) < -margin
  }
}

proof fn far_end_meets(a: Segment, next: Segment, spots: Spots) {
  require a.to == next.from, are_within(a, next, spots, 0)
  claim (spots.first == spots.whole and spots.second == 0)
    or meet(dot(a.from), next)
    or meet(a, dot(next.to))

  back = spots.whole - spots.first
  if back >= spots.second and back > 0 {
    prove are_within(
      dot(a.from),
      next,
      Spots { first: 0, second: spots.second, whole: back },
      clearance,
    )
  } else if spots.second > 0 {
    prove are_within(
      a,
      dot(next.to),
      Spots { first: spots.second - back, second: 0, whole: spots.second },
      clearance,
    )
  }
}
