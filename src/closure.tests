import ./bearing { Angle }
import ./helpers { traverse_of, turned }

test "a gap on a limit meets it, and one a hair over doesn't" {
  lot = traverse_of("N 300.03; E 199.96; S 299.97; W 200.04")
  expect meets_distance(lot, 0.1) and not meets_distance(lot, 0.099_999_999)
  expect meets_share(lot, Share { one_in: 10_000 })
    and not meets_share(lot, Share { one_in: 10_001 })
}

test "a gap on a limit meets it, and one a hair over doesn't, at any bearing" (angle: Angle) {
  lot = turned(angle, [(0, 300.03), (1, 199.96), (2, 299.97), (3, 200.04)])
  expect meets_distance(lot, 0.1) and not meets_distance(lot, 0.099_999_999)
  expect meets_share(lot, Share { one_in: 10_000 })
    and not meets_share(lot, Share { one_in: 10_001 })
  expect precision(lot) == Integer.from_int(10_000)
}

test "a gap that's over by less than any printed digit is still over" {
  // The gap is 0.1 + 5e-18.
  lot = traverse_of("N 300.05; E 200.000000001; S 299.95; W 200")
  expect not meets_distance(lot, 0.1)
  expect rounded_up_gap(lot) == 0.100_000_001
}

test "a deed that closes exactly meets a limit of 0" {
  pentagon = traverse_of("N 100; N 72 E 100; S 36 E 100; S 36 W 100; N 72 W 100")
  expect meets_distance(pentagon, 0) and meets_share(pentagon, Share { one_in: Int.max_value() })
  expect rounded_up_gap(pentagon) == 0 and precision(pentagon) is none
}

test "a share is written as 1:N" {
  expect Share.read("1:5000") == Share { one_in: 5000 }
  expect Share.read(each("5000", "0.0002", "1:0", "1:-5", "2:5", "1:", "1:2.5")) is none
}
