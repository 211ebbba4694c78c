test "each notation gives the same leg" {
  line = each(
    "N 45 30 15 E 120.5",
    `N45°30'15"E 120.50`,
    "n 45-30-15 e\t120.500",
    "  North 45° 30′ 15\u{2033} East  120.5  # to an iron pin",
    "N 45º30’15'' E 120.5",
  )
  expected = Leg {
    bearing: Bearing { meridian: :north, angle: 163_815, side: :east },
    distance: 120.5,
  }

  expect read_legs(line) == [expected]
}

test "minutes and seconds are optional, and so is the angle of a due bearing" {
  expect read_leg("S 45 W 1") == read_leg("S 45 00 00 W 1")
  expect read_leg("S 45 30 W 1") == read_leg("S 45 30 00 W 1")
  expect read_leg("N 1") == read_leg("N 0 E 1")
  expect read_leg("south 1") == read_leg("S 0 E 1")
  expect read_leg("East 1") == read_leg("N 90 E 1")
  expect read_leg("W 1") == read_leg("N 90 W 1")
}

test "a leg reads back as it's printed" (leg: Leg) {
  expect read_legs("{leg.bearing} {leg.distance}") == [leg]
}

test "a mistyped bearing is refused" {
  line = each(
    "N",
    "45 E 1",
    "N E 1",
    "N 45 1",
    "E 45 N 1",
    "N -45 E 1",
    "N 1 2 3 4 E 1",
    `N 45°15" E 1`,
    "N 45' E 1",
    "N 45 E 1 2",
    "curve 50 10",
  )
  expect read_leg(line) fails :bad_bearing
}

test "an angle that's out of range or ambiguous is refused" {
  expect read_leg(each("N 45.30 E 1", "N 45 30.5 E 1")) fails :fraction
  expect read_leg(each("N 45 60 E 1", "N 45 0 60 E 1")) fails :over_sixty
  expect read_leg(
    each("N 91 E 1", "N 90 0 0.1 E 1", "N 99999999999999999999 E 1")
  ) fails :over_ninety
  expect read_leg(each("N 1 2 3.4.5 E 1", "N 1 2 0.0000000001 E 1")) fails :bad_seconds
}

test "a mistyped distance is refused" {
  distance = each("", "0", "-5", "1e3", "1,200", "5 ft", "nan", ".", "0.0000000001", "1000000000.1")
  expect read_leg("N 45 E {distance}") fails :bad_distance
}

test "comments and blank lines are skipped, but count toward a line's number" {
  expect read_legs("\u{feff}# Lot 7\r\n\r\nN 1\r\n \nE 2").size == 2
  expect read_legs("# Lot 7\n\nN 1\nE two\n") fails BadLine { number: 4, mistake: :bad_distance }
}

test "an unusual line break can't hide a leg in a comment, or join two lines" {
  line_break = each("\r", "\u{b}", "\u{c}", "\u{85}", "\u{2028}", "\u{2029}")
  line = each("E 2 # a pin|S 3", "# a pin|S 3", "N 45|30 E 2", "E 2|S 3").replace("|", line_break)
  expect read_legs("N 1\n{line}\nW 4") fails BadLine { number: 2, mistake: :stray_break }
}

test "a page break or a spare CR at either end of a line is harmless" {
  expect read_legs("N 1\r\r\n\u{c}\n\u{c}E 2 # a pin\u{2028}\nS 3\r") == read_legs("N 1\nE 2\nS 3")
}

test "a degree sign in Latin-1 is refused by its line, unless an earlier line is bad" {
  latin = concat(["N 45", [0xb0], " E 2\n"])
  expect read_legs(concat(["N 1\n\n", latin])) fails BadLine { number: 3, mistake: :not_utf8 }
  expect read_legs(concat(["N 0\n\n", latin])) fails BadLine { number: 1, mistake: :bad_distance }
}
