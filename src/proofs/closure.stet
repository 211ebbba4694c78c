// Shows that the figures in the report lead to the same verdict as the comparison with each limit.
part of closure

spec fn gap_squared(traverse: Traverse) -> Int {
  square(traverse.gap.north) + square(traverse.gap.east)
}

pub proof fn squares_keep_order(a: Int, b: Int) {
  require a >= 0, b >= 0
  claim (a <= b) == (square(a) <= square(b))
}

proof fn distance_verdicts(traverse: Traverse, length: Int) {
  require length >= 0, gap_squared(traverse) <= square(length)
  require length == 0 or square(length - 1) < gap_squared(traverse)
  claim every limit: MaxGap {
    gap_is_at_most(traverse, limit.units * fine_per_billionth, 1)
      == (length <= limit.units * fine_per_billionth + traverse.steps.size * 100)
  }
}

proof fn share_verdicts(traverse: Traverse, perimeter: Int, error: Int, root: Int, below: Int) {
  require perimeter > 0, error == traverse.steps.size * 100
  require below == gap_squared(traverse) - square(error)
  require root >= 0, square(root) <= gap_squared(traverse) * square(perimeter) < square(root + 1)
  claim every parts: Int {
    if parts >= 1 {
      gap_is_at_most(traverse, perimeter, parts) == (below * parts <= root + perimeter * error)
    }
  } by {
    solved_for_parts(gap_squared(traverse), perimeter, error, root, below, parts)
  }
}

proof fn quotient_bounds(above: Int, below: Int, quotient: Int, remainder: Int) {
  require above == quotient * below + remainder, 0 <= remainder < below
  claim every parts: Int { (below * parts <= above) == (parts <= quotient) }
}

// Solves `gap * parts <= perimeter + error * parts` by completing the square.
proof fn solved_for_parts(
  gap_2: Int,
  perimeter: Int,
  error: Int,
  root: Int,
  below: Int,
  parts: Int,
) {
  require perimeter > 0, error >= 0, parts >= 1, below == gap_2 - square(error)
  require root >= 0, square(root) <= gap_2 * square(perimeter) < square(root + 1)
  claim (gap_2 * square(parts) <= square(perimeter + error * parts))
    == (below * parts <= root + perimeter * error)

  spec over = gap_2 * square(parts) - square(perimeter + error * parts)
  spec side = below * parts - perimeter * error

  // This puts the difference between the two squares in terms of `side`.
  prove over == parts * (side - perimeter * error) - square(perimeter)

  // Otherwise `over` is negative, and both sides of the claim are true.
  if side > 0 {
    prove below * over == square(side) - gap_2 * square(perimeter)
    prove (over <= 0) == (below * over <= 0)

    // `side` is whole, so it's within the true root exactly when it's within the rounded one.
    squares_keep_order(side, root)
    squares_keep_order(root + 1, side)
  }
}
