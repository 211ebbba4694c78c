import ./bearing { Bearing }
import ./deed { Leg }
import ./helpers { point, traverse_of }

test "a longer leg takes more of the correction" {
  // The gap is 0.06 north and 0.08 west, and the perimeter is 1000.
  lot = traverse_of("N 300.03; E 199.96; S 299.97; W 200.04")
  expect adjusted_corners(lot, Start { north: 5000, east: -1000.5 }) == [
    point(5000, -1000.5),
    point(5300.011_998_2, -1000.475_997_6),
    point(5300.000_000_6, -800.500_000_8),
    point(5000.012_002_4, -800.476_003_2),
    point(5000, -1000.5),
  ]
}

test "a deed that already closes isn't moved" {
  corners =
    adjusted_corners(traverse_of("E 100; N 30 W 100; S 30 W 100"), Start { north: 0, east: 0 })
  expect corners == [point(0, 0), point(0, 100), point(86.602_540_378, 50), point(0, 0)]
}

type Side = Length where 0 < it <= 300_000_000

test "any three legs close, from any start" (legs: [(Bearing, Side); 3], start: Start) {
  triangle = Traverse(legs.map(((bearing, distance)) => Leg { bearing, distance }))
  expect adjusted_corners(triangle, start)[3] == start.point()
}
