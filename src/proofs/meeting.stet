// Shows that segments with no room for a line between them do meet, by finding the spots.
part of geometry

spec fn magnitude(n: Int) -> Int { max(n, -n) }

spec fn rise_of(line: Segment) -> Int { line.to.north - line.from.north }

spec fn run_of(line: Segment) -> Int { line.to.east - line.from.east }

spec fn span(line: Segment) -> Int { magnitude(rise_of(line)) + magnitude(run_of(line)) }

// Some spot on `a` is near the endless line through `b`. It's an end of `a`, or where `a` crosses.
proof fn meet_somewhere(a: Segment, b: Segment) {
  require not is_north_or_east_of(a, b), not is_north_or_east_of(b, a)
  require not is_to_one_side(a, b), not is_to_one_side(b, a)
  claim meet(a, b)

  start = turn(b, a.from)
  end = turn(b, a.to)
  margin = span(b) * clearance
  if b.from == b.to {
    end_meets(a, b, 0)
  } else if magnitude(start) <= margin {
    meet_from_spot(a, b, 0, 1)
  } else if magnitude(end) <= margin {
    meet_from_spot(a, b, 1, 1)
  } else if start > 0 {
    meet_from_spot(a, b, start, start - end)
  } else {
    meet_from_spot(a, b, -start, end - start)
  }
}

// The spot on `a` is near a spot on b's line. If that's past an end of `b`, the end is near `a`.
proof fn meet_from_spot(a: Segment, b: Segment, part: Int, whole: Int) {
  require not is_north_or_east_of(a, b), not is_north_or_east_of(b, a), not is_to_one_side(a, b)
  require b.from != b.to, 0 <= part <= whole, whole > 0
  require magnitude(along(turn(b, a.from), turn(b, a.to), part, whole))
    <= span(b) * clearance * whole
  claim meet(a, b)

  north = along(a.from.north, a.to.north, part, whole) - b.from.north * whole
  east = along(a.from.east, a.to.east, part, whole) - b.from.east * whole
  prove along(turn(b, a.from), turn(b, a.to), part, whole) == run_of(b) * north - rise_of(b) * east
  nearest_is_near(rise_of(b), run_of(b), north, east, clearance * whole)
  second = nearest(rise_of(b), run_of(b), north, east)
  spots = Spots { first: part * span(b), second, whole: whole * span(b) }
  prove north_apart(a, b, spots) == rise_of(b) * second - north * span(b)
  prove east_apart(a, b, spots) == run_of(b) * second - east * span(b)
  prove 0 <= spots.first <= spots.whole and spots.whole > 0
  prove lines_are_near(a, b, spots)
  if 0 <= second <= spots.whole {
    // Both spots are between their ends, so these will do.
    prove are_within(a, b, spots, clearance)
  } else {
    overshot_end_is_near(a, b, spots)
    end_meets(a, b, if second < 0 { 0 } else { 1 })
  }
}

spec fn north_apart(a: Segment, b: Segment, spots: Spots) -> Int {
  along(b.from.north, b.to.north, spots.second, spots.whole)
    - along(a.from.north, a.to.north, spots.first, spots.whole)
}

spec fn east_apart(a: Segment, b: Segment, spots: Spots) -> Int {
  along(b.from.east, b.to.east, spots.second, spots.whole)
    - along(a.from.east, a.to.east, spots.first, spots.whole)
}

// This is `are_within`, for spots that may lie past the ends.
spec fn lines_are_near(a: Segment, b: Segment, spots: Spots) -> Bool {
  spots.whole > 0
    and magnitude(north_apart(a, b, spots)) <= clearance * spots.whole
    and magnitude(east_apart(a, b, spots)) <= clearance * spots.whole
}

// Of the spots on a line through the origin, this one is as far from the point north-south as it is
// east-west. It's a fraction of the way along, multiplied by the line's span.
spec fn nearest(rise: Int, run: Int, north: Int, east: Int) -> Int {
  (if rise < 0 { -north } else { north }) + (if run < 0 { -east } else { east })
}

proof fn nearest_is_near(rise: Int, run: Int, north: Int, east: Int, reach: Int) {
  spec size = magnitude(rise) + magnitude(run)

  require magnitude(run * north - rise * east) <= size * reach

  claim magnitude(rise * nearest(rise, run, north, east) - north * size) <= size * reach
  claim magnitude(run * nearest(rise, run, north, east) - east * size) <= size * reach
}

// The points near a segment make a hexagon, where three strips overlap.
spec fn is_in_hexagon(line: Segment, point: Point) -> Bool {
  is_beside(line.from.north, line.to.north, point.north)
    and is_beside(line.from.east, line.to.east, point.east)
    and magnitude(turn(line, point)) <= span(line) * clearance
}

spec fn is_beside(from: Int, to: Int, value: Int) -> Bool {
  min(from, to) - clearance <= value <= max(from, to) + clearance
}

// If a line is in a strip somewhere between its ends, and also past one end, it is at that end too.
proof fn end_is_in_strip(from: Int, to: Int, part: Int, whole: Int, low: Int, high: Int) {
  require whole > 0, max(from, to) >= low, min(from, to) <= high
  require low * whole <= along(from, to, part, whole) <= high * whole
  claim if part < 0 { low <= from <= high }
  claim if part > whole { low <= to <= high }
}

proof fn overshot_end_is_near(a: Segment, b: Segment, spots: Spots) {
  require not is_north_or_east_of(a, b), not is_north_or_east_of(b, a), not is_to_one_side(a, b)
  require lines_are_near(a, b, spots), 0 <= spots.first <= spots.whole
  claim if spots.second < 0 { is_in_hexagon(a, b.from) }
  claim if spots.second > spots.whole { is_in_hexagon(a, b.to) }

  // Each of the hexagon's three strips is taken in turn.
  between_ends(a.from.north, a.to.north, spots.first, spots.whole)
  end_is_in_strip(
    b.from.north,
    b.to.north,
    spots.second,
    spots.whole,
    min(a.from.north, a.to.north) - clearance,
    max(a.from.north, a.to.north) + clearance,
  )
  between_ends(a.from.east, a.to.east, spots.first, spots.whole)
  end_is_in_strip(
    b.from.east,
    b.to.east,
    spots.second,
    spots.whole,
    min(a.from.east, a.to.east) - clearance,
    max(a.from.east, a.to.east) + clearance,
  )

  north = north_apart(a, b, spots)
  east = east_apart(a, b, spots)
  product_is_bounded(run_of(a), north, clearance * spots.whole)
  product_is_bounded(rise_of(a), east, clearance * spots.whole)
  margin = span(a) * clearance
  end_is_in_strip(turn(a, b.from), turn(a, b.to), spots.second, spots.whole, -margin, margin)
}

// An end of `b` that's in a's hexagon is near a spot on a's line, or else near an end of `a`.
proof fn end_meets(a: Segment, b: Segment, which: Int) {
  spec end = if which == 0 { b.from } else { b.to }

  require 0 <= which <= 1, is_in_hexagon(a, end)

  claim meet(a, b)

  north = end.north - a.from.north
  east = end.east - a.from.east
  first = nearest(rise_of(a), run_of(a), north, east)
  nearest_is_near(rise_of(a), run_of(a), north, east, clearance)
  if a.from == a.to {
    // A segment of no length has only one spot.
    prove are_within(a, b, Spots { first: 0, second: which, whole: 1 }, clearance)
  } else if 0 <= first <= span(a) {
    prove are_within(a, b, Spots { first, second: which * span(a), whole: span(a) }, clearance)
  } else {
    prove are_within(
      a,
      b,
      Spots { first: if first < 0 { 0 } else { 1 }, second: which, whole: 1 },
      clearance,
    )
  }
}
