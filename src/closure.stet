// Measures a traverse's misclosure, and compares it with the user's limits.
part proofs/closure

import big { Integer }
import ./lengths { Length, fine_per_billionth, to_fine }
import ./traverse { Traverse }

// Each leg's offset is off by far less than this many fine units, which is 10^-25. Allowing for
// it lets a gap that is exactly on a limit meet that limit, at any bearing.
const error_per_leg: i128 = 100

pub type MaxGap = Length where it >= 0, "can't be negative"

pub type Parts = Int where it >= 1

// A share of the perimeter, which surveyors write as 1:10000.
pub data Share { one_in: Parts }

pub Share is Shown, FromText {
  misfit = "must be a ratio such as 1:10000"

  fn text(self) -> Text { "1:{@one_in}" }

  fn read(text: Str) -> Share? {
    digits = try text.strip_prefix("1:")
    Share { one_in: try Parts.of(try digits.parse_digits(10)) }
  }
}

pub data Limits { max_gap: MaxGap, max_share: Share }

// Returns whether the gap, less the allowance for error, is at most `amount / parts` fine units.
// Both sides are squared, so no square root is rounded. The allowance is written out, so that a
// change to `error_per_leg` can't change what's claimed.
pub spec fn gap_is_at_most(traverse: Traverse, amount: Int, parts: Int) -> Bool {
  bound = amount + traverse.steps.size * 100 * parts
  square(traverse.gap.north * parts) + square(traverse.gap.east * parts) <= square(bound)
}

pub spec fn square(n: Int) -> Int { n * n }

pub fn meets_distance(traverse: Traverse, max_gap: MaxGap) -> Bool {
  claim result == gap_is_at_most(traverse, max_gap.units * fine_per_billionth, 1)

  gap_fits(traverse, max_gap, 1)
}

pub fn meets_share(traverse: Traverse, max_share: Share) -> Bool {
  claim result
    == gap_is_at_most(traverse, traverse.perimeter.units * fine_per_billionth, max_share.one_in)

  gap_fits(traverse, traverse.perimeter, max_share.one_in)
}

fn gap_fits(traverse: Traverse, length: Length, parts: Parts) -> Bool {
  claim result == gap_is_at_most(traverse, length.units * fine_per_billionth, parts)

  bound =
    Integer.from_i128(allowance(traverse)).mul_int(parts).add(Integer.from_i128(to_fine(length)))
  squared_gap(traverse, parts).compare(squared(bound)) <= 0
}

fn allowance(traverse: Traverse) -> i128 { traverse.steps.size * error_per_leg }

fn squared_gap(traverse: Traverse, scale: Int) -> Integer {
  claim result.value() == square(traverse.gap.north * scale) + square(traverse.gap.east * scale)

  north = Integer.from_i128(traverse.gap.north).mul_int(scale)
  east = Integer.from_i128(traverse.gap.east).mul_int(scale)
  squared(north).add(squared(east))
}

fn squared(n: Integer) -> Integer {
  claim result.value() == square(n.value())

  n.mul(n)
}

// The gap in fine units, ready to be rounded for display.
pub data ShownGap { length: i128, north: i128, east: i128 }

// Each figure is moved away from zero by the allowance, so that an error in the sines can't stop
// one that's exactly on a half from being rounded away from zero.
pub fn shown_gap(traverse: Traverse) -> ShownGap {
  length = fine_units(square_root(squared_gap(traverse, 1)))
  ShownGap {
    length: away_from_zero(length, allowance(traverse)),
    north: away_from_zero(traverse.gap.north, allowance(traverse)),
    east: away_from_zero(traverse.gap.east, allowance(traverse)),
  }
}

fn away_from_zero(figure: i128, amount: i128) -> i128 {
  if figure < 0 { figure - amount } else { figure + amount }
}

// Returns the gap less the allowance, rounded up, which is the smallest limit that it meets.
pub fn rounded_up_gap(traverse: Traverse) -> Length {
  claim every limit: MaxGap {
    gap_is_at_most(traverse, limit.units * fine_per_billionth, 1) == (result <= limit)
  }

  squared_length = squared_gap(traverse, 1)
  root = square_root(squared_length)
  length = fine_units(root) + if squared(root).compare(squared_length) < 0 { 1 } else { 0 }
  proof distance_verdicts(traverse, length)
  least = max(length - allowance(traverse), 0)
  Length.units(Int(least.div_round(fine_per_billionth, :up) else never))
}

// Returns the N of the strictest share 1:N that the gap meets, or none if it meets them all.
pub fn precision(traverse: Traverse) -> Integer? {
  claim every parts: Parts {
    gap_is_at_most(traverse, traverse.perimeter.units * fine_per_billionth, parts)
      != (result is some(strictest) and strictest.value() < parts)
  }

  // This is perimeter / (gap - error), multiplied above and below by gap + error. That moves the
  // square root above the line, where rounding it down can't change the quotient.
  perimeter = Integer.from_i128(to_fine(traverse.perimeter))
  error = Integer.from_i128(allowance(traverse))
  root = square_root(squared_gap(traverse, 1).mul(squared(perimeter)))
  above = root.add(perimeter.mul(error))
  below = squared_gap(traverse, 1).sub(squared(error))
  proof share_verdicts(traverse, perimeter.value(), error.value(), root.value(), below.value())
  if below.sign() <= 0 { return none }

  division = above.div_rem_floor(below) else never
  proof quotient_bounds(
    above.value(),
    below.value(),
    division.quotient.value(),
    division.remainder.value(),
  )
  division.quotient
}

// Rounds down. The library's root isn't proved, so it's checked here.
pub fn square_root(n: Integer) -> Integer {
  claim result.value() >= 0 and square(result.value()) <= n.value() < square(result.value() + 1)

  root = n.magnitude.sqrt().to_integer()
  if squared(root).compare(n) > 0 or squared(root.add_int(1)).compare(n) <= 0 {
    panic("the square root is wrong")
  }

  root
}

fn fine_units(gap: Integer) -> i128 {
  gap.to_i128() else panic("the gap is no longer than the perimeter")
}
