// Shows that two legs that intersect are still too close once their corners are rounded.
part of unrounded

spec fn leg_is_kept_as(exact: ExactLeg, leg: Segment, scale: Int) -> Bool {
  scale > 0 and is_kept_as(exact.from, leg.from, scale) and is_kept_as(exact.to, leg.to, scale)
}

proof fn intersecting_legs_stay_too_close(
  exact: [ExactPoint],
  kept: [Point],
  scale: Int,
  i: Int,
  j: Int,
  spots: Spots,
) {
  require intersect_at(exact, i, j, spots)
  require exact.size == kept.size, exact[0] == exact[exact.size - 1]
  require scale > 0, every at, corner in kept { is_kept_as(exact[at], corner, scale) }
  claim parcel.are_too_close(kept, i, j)

  exact_a = ExactLeg { from: exact[i], to: exact[i + 1] }
  exact_b = ExactLeg { from: exact[j], to: exact[j + 1] }
  a = Segment { from: kept[i], to: kept[i + 1] }
  b = Segment { from: kept[j], to: kept[j + 1] }
  if parcel.follows(kept, i, j) {
    overlapping_neighbors_double_back(exact_a, exact_b, a, b, scale, spots)
  } else if parcel.follows(kept, j, i) {
    swapped = Spots { first: spots.second, second: spots.first, whole: spots.whole }
    overlapping_neighbors_double_back(exact_b, exact_a, b, a, scale, swapped)
  } else {
    shared_point_stays_near(exact_a, exact_b, a, b, scale, spots)
  }
}

// The far end of the shorter leg lies on the longer.
proof fn overlapping_neighbors_double_back(
  exact_a: ExactLeg,
  exact_next: ExactLeg,
  a: Segment,
  next: Segment,
  scale: Int,
  spots: Spots,
) {
  require leg_is_kept_as(exact_a, a, scale), leg_is_kept_as(exact_next, next, scale)
  require exact_a.to == exact_next.from, coincide(exact_a, exact_next, spots)
  require not (spots.first == spots.whole and spots.second == 0)
  claim geometry.doubles_back(a, next)

  back = spots.whole - spots.first
  if back >= spots.second {
    exact_end = ExactLeg { from: exact_a.from, to: exact_a.from }
    end = Segment { from: a.from, to: a.from }
    shared_point_stays_near(exact_end, exact_next, end, next, scale, Spots {
      first: 0,
      second: spots.second,
      whole: back,
    })
  } else {
    exact_end = ExactLeg { from: exact_next.to, to: exact_next.to }
    end = Segment { from: next.to, to: next.to }
    shared_point_stays_near(exact_a, exact_end, a, end, scale, Spots {
      first: spots.second - back,
      second: 0,
      whole: spots.second,
    })
  }
}

// Each leg has moved by at most a billionth, so the same spots are now at most two apart.
proof fn shared_point_stays_near(
  exact_a: ExactLeg,
  exact_b: ExactLeg,
  a: Segment,
  b: Segment,
  scale: Int,
  spots: Spots,
) {
  require leg_is_kept_as(exact_a, a, scale), leg_is_kept_as(exact_b, b, scale)
  require coincide(exact_a, exact_b, spots)
  claim geometry.meet(a, b)

  coordinate_moves_a_billionth(
    exact_a.from.north, exact_a.to.north, a.from.north, a.to.north, spots.first, spots.whole, scale,
  )
  coordinate_moves_a_billionth(
    exact_b.from.north, exact_b.to.north, b.from.north, b.to.north, spots.second, spots.whole,
    scale,
  )
  coordinate_moves_a_billionth(
    exact_a.from.east, exact_a.to.east, a.from.east, a.to.east, spots.first, spots.whole, scale,
  )
  coordinate_moves_a_billionth(
    exact_b.from.east, exact_b.to.east, b.from.east, b.to.east, spots.second, spots.whole, scale,
  )
}

proof fn coordinate_moves_a_billionth(
  exact_from: Int,
  exact_to: Int,
  from: Int,
  to: Int,
  part: Int,
  whole: Int,
  scale: Int,
) {
  require 0 <= part <= whole
  require -scale <= from * scale - exact_from <= scale, -scale <= to * scale - exact_to <= scale
  claim -scale * whole
    <= along(from, to, part, whole) * scale - along(exact_from, exact_to, part, whole)
    <= scale * whole
}
