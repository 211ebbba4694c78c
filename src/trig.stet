// Sines and cosines to about 34 decimal places. A float's 16 aren't enough to tell a gap that is
// exactly on a limit from one that is just over it, or to keep a long boundary's corners exact.
import ./bearing { Angle, right_angle }

pub const one: i128 = 1_000_000_000_000_000_000_000_000_000_000_000_000
const half_pi: i128 = 1_570_796_326_794_896_619_231_321_691_639_751_442

// A number from 0 to 1, multiplied by `one`.
pub type Fraction = i128 where 0 <= it <= one

pub fn sine(angle: Angle) -> Fraction {
  // Each series is used up to 45 degrees, so the sines of 0 and 90 degrees are exact.
  if angle * 2 <= right_angle {
    x = radians(angle)
    taylor_series(x, x, 1)
  } else {
    taylor_series(radians(right_angle - angle), one, 0)
  }
}

pub fn cosine(angle: Angle) -> Fraction { sine(right_angle - angle) }

// Returns that fraction of `amount`, to the nearest whole number.
pub fn part_of(amount: i128, fraction: Fraction) -> i128 {
  require amount >= 0
  claim 0 <= result <= amount

  amount.mul_div(fraction, one, :half_even) else never
}

fn radians(angle: Angle) -> i128 {
  half_pi.mul_div(angle.units, right_angle.units, :half_even) else never
}

// Adds up x^n/n! - x^(n+2)/(n+2)! + …, given the first term and its power n.
fn taylor_series(x: Fraction, first_term: Fraction, first_power: Int) -> i128 {
  x_squared = part_of(x, x)
  var total: i128 = 0, term: i128 = first_term, power = first_power, sign = 1
  while term > 0 {
    total += term * sign
    term = part_of(term, x_squared) / ((power + 1) * (power + 2))
    power += 2
    sign = -sign
  }

  total
}
