fn degrees(count: Int) -> Angle { bearing.Seconds(count * 3600) }

fn is_near(a: i128, b: i128) -> Bool { (a - b).abs() <= 20 }

test "due bearings are exact" {
  expect sine(0) == 0 and cosine(0) == one
  expect sine(right_angle) == one and cosine(right_angle) == 0
}

test "known sines are right to 34 places" {
  expect is_near(sine(degrees(18)), 309_016_994_374_947_424_102_293_417_182_819_059)
  expect is_near(sine(degrees(30)), one / 2)
  expect is_near(sine(degrees(45)), 707_106_781_186_547_524_400_844_362_104_849_039)
  expect is_near(sine(degrees(60)), 866_025_403_784_438_646_763_723_170_752_936_183)
}

test "the squares of a sine and a cosine add up to 1" (angle: Angle) {
  expect is_near(part_of(sine(angle), sine(angle)) + part_of(cosine(angle), cosine(angle)), one)
}

test "a sine agrees with the float's" (angle: Angle) {
  expected = (F64(angle) / 3600.0).to_radians().sin()
  expect (F64(sine(angle)) / 1e36 - expected).abs() < 1e-15
}
