import ./helpers { traverse_of }

test "the gap runs from the first point to the last" {
  lot = traverse_of("N 300.03; E 200; S 299.97; W 200.08")
  expect lot.perimeter == 1000.08
  expect lot.gap == Offset { north: to_fine(0.06), east: to_fine(-0.08) }
}

test "a step agrees with floats, in every quadrant" (leg: Leg) {
  angle = F64(leg.bearing.angle) / 3600.0
  azimuth = match (leg.bearing.meridian, leg.bearing.side) {
    (:north, :east) => angle
    (:south, :east) => 180.0 - angle
    (:south, :west) => 180.0 + angle
    (:north, :west) => 360.0 - angle
  }

  offset = step_for(leg).offset
  length = F64(leg.distance) * 1e27
  expect (F64(offset.north) / length - azimuth.to_radians().cos()).abs() < 1e-14
  expect (F64(offset.east) / length - azimuth.to_radians().sin()).abs() < 1e-14
}

test "a regular pentagon of the largest size closes to 25 places" {
  side = 200_000_000
  gap = traverse_of("N {side}; N 72 E {side}; S 36 E {side}; S 36 W {side}; N 72 W {side}").gap
  expect gap.north.abs() < 100 and gap.east.abs() < 100
}

test "a deed can be too short or too long" {
  expect traverse_of(each("", "N 1", "N 1; S 1")) fails Unusable.too_few_legs
  expect traverse_of("N 999999998; E 1; S 1.000000001") fails Unusable.too_long
}
