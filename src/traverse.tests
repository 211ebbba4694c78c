import big { Integer }
import random
import ./bearing { Angle, Bearing, Seconds }
import ./helpers { traverse_of }

test "the gap runs from the first point to the last" {
  lot = traverse_of("N 300.03; E 200; S 299.97; W 200.08")
  expect lot.perimeter == 1000.08
  expect lot.gap == Offset { north: to_fine(0.06), east: to_fine(-0.08) }
}

test "a step agrees with floats, in every quadrant" (leg: Leg) {
  angle = F64(leg.bearing.angle) / 3600.0
  azimuth = match (leg.bearing.meridian, leg.bearing.side) {
    (:north, :east) => angle
    (:south, :east) => 180.0 - angle
    (:south, :west) => 180.0 + angle
    (:north, :west) => 360.0 - angle
  }

  offset = step_for(leg).offset
  length = F64(leg.distance) * 1e27
  expect (F64(offset.north) / length - azimuth.to_radians().cos()).abs() < 1e-14
  expect (F64(offset.east) / length - azimuth.to_radians().sin()).abs() < 1e-14
}

test "a regular pentagon of the largest size closes to 25 places" {
  side = 200_000_000
  gap = traverse_of("N {side}; N 72 E {side}; S 36 E {side}; S 36 W {side}; N 72 W {side}").gap
  expect gap.north.abs() < 100 and gap.east.abs() < 100
}

test "a deed can be too short or too long" {
  expect traverse_of(each("", "N 1", "N 1; S 1")) fails Unusable.too_few_legs
  expect traverse_of("N 999999998; E 1; S 1.000000001") fails Unusable.too_long
}

// The model needs neither pi nor a series. It halves a right angle again and again by square roots,
// and turns through the halves that add up to the bearing. It's good to about 48 places.
const model_bits = 200

// Both are multiplied by 2^model_bits.
data Rotation { cosine: Integer, sine: Integer }

fn model_one() -> Integer { Integer.from_int(1).shl(model_bits) }

// Returns the rotations by 45 degrees, 22.5 degrees and so on.
fn halves() -> List<Rotation> {
  var rotations = List<Rotation>()
  var last = Rotation { cosine: Integer.from_int(0), sine: model_one() }
  for _ in 0..160 {
    cosine = model_one().add(last.cosine).shl(model_bits - 1).magnitude.sqrt().to_integer()
    sine = last.sine.shl(model_bits - 1).div_rounded(cosine, :down) else panic("a cosine is 0")
    last = Rotation { cosine, sine }
    rotations.push(last)
  }

  rotations
}

fn model_rotation(angle: Angle, rotations: [Rotation]) -> Rotation {
  quarter_turn = 90 * 3600 * 1_000_000_000
  var total = Rotation { cosine: model_one(), sine: Integer.from_int(0) }, rest = angle.units
  for half in rotations {
    rest *= 2
    if rest < quarter_turn { continue }
    rest -= quarter_turn
    total = Rotation {
      cosine: total.cosine.mul(half.cosine).sub(total.sine.mul(half.sine)).shr(model_bits),
      sine: total.sine.mul(half.cosine).add(total.cosine.mul(half.sine)).shr(model_bits),
    }
  }

  total
}

// Returns how far the leg's northing or easting is from the model's, in units of 10^-27.
fn worst_error(leg: Leg, rotations: [Rotation]) -> i128 {
  exact = model_rotation(leg.bearing.angle, rotations)
  length = Integer.from_int(leg.distance.units).mul(Integer.from_int(10).pow(18))
  north = length.mul(exact.cosine).shr(model_bits).to_i128() else panic("too far north")
  east = length.mul(exact.sine).shr(model_bits).to_i128() else panic("too far east")
  offset = step_for(leg).offset
  max(
    (offset.north - if leg.bearing.meridian is :north { north } else { -north }).abs(),
    (offset.east - if leg.bearing.side is :east { east } else { -east }).abs(),
  )
}

// The allowance for a leg is 100. Asking for a tenth of that leaves room for the bearings not
// tried.
const tested_error = 10

test "any leg is well within the allowance of 10^-25" (leg: Leg) {
  expect worst_error(leg, halves()) <= tested_error
}

test "the longest leg is well within the allowance, at, beside and between whole degrees" {
  var angles = List<Int>(), rng = random.new(1)
  for degrees in 0..=90 {
    for nudge in [-1, 0, 1] { angles.push(degrees * 3_600_000_000_000 + nudge) }
  }

  for _ in 0..2000 { angles.push(rng.below(bearing.right_angle.units)) }

  rotations = halves()
  for angle in angles.filter_map(units => Angle.of(Seconds.units(units))) {
    leg = Leg {
      bearing: Bearing { meridian: :north, angle, side: :west },
      distance: lengths.longest,
    }

    expect worst_error(leg, rotations) <= tested_error
  }
}
