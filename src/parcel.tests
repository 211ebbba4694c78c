import ./helpers { offenders, point }
import ./lengths

fn ring(corners: [(Int, Int)]) -> List<Point> {
  points = corners.map(((north, east)) => point(lengths.Length(north), lengths.Length(east)))
  points + [points[0]]
}

fn ring_contacts(corners: [(Int, Int)]) -> List<Contact> {
  find_contacts(ring(corners), :corners_alone)
}

test "a concave boundary with a straight run of legs is simple" {
  corners = ring([(0, 0), (2, 0), (4, 0), (4, 4), (2, 1), (0, 4)])
  expect Parcel(corners, :corners_alone).corners == corners
}

type Shift = Int where -1_000_000_000 <= it <= 1_000_000_000

test "an L has the same area wherever it is, and whichever way it runs" (
  north: Shift,
  east: Shift,
) {
  shape =
    [(0, 0), (30, 0), (30, 10), (10, 10), (10, 40), (0, 40)].map(((n, e)) => (n + north, e + east))
  expected = Integer.from_int(2 * 600).mul_int(1_000_000_000).mul_int(1_000_000_000)
  expect Parcel(ring(shape), :corners_alone).double_area() == expected
  expect Parcel(ring(shape.reversed()), :corners_alone).double_area() == expected
}

test "a bow tie names the two legs that cross" {
  expect Parcel(ring([(0, 0), (4, 4), (0, 4), (4, 0)]), :corners_alone) fails NotSimple {
    contacts: [
      Contact { leg: 0, other: 2, are_neighbors: false },
      Contact { leg: 2, other: 0, are_neighbors: false },
    ],
  }
}

test "a corner on another leg, or on another corner, is a touch" {
  expect offenders(ring_contacts([(0, 0), (4, 0), (4, 4), (2, 0), (0, 4)])) == [1, 3, 4]
  expect offenders(ring_contacts([(0, 0), (2, 2), (4, 0), (4, 4), (2, 2), (0, 4)])) == [1, 2, 4, 5]
}

test "a flat boundary, or one that has shrunk to a point, isn't simple" {
  expect offenders(ring_contacts([(0, 0), (1, 1), (2, 2)])) == [1, 2, 3]
  expect offenders(ring_contacts([(0, 0), (0, 0), (0, 0)])) == [1, 2, 3]
}

// The model marks points along each leg. On a grid of 3 by 3, two legs can only cross at a
// multiple of 1/840 of their lengths.
fn points_along(from: (Int, Int), to: (Int, Int)) -> List<(Int, Int)> {
  List.filled_by(841, at => (from.0 * (840 - at) + to.0 * at, from.1 * (840 - at) + to.1 * at))
}

fn model_offenders(corners: [(Int, Int)]) -> List<Int> {
  // Each leg's last point is left to the next leg, so no point of a simple boundary comes twice.
  legs =
    List.filled_by(corners.size, at => points_along(corners[at], corners[(at + 1) % corners.size]))
  var visits = Map<(Int, Int), Int>()
  for leg in legs {
    for spot in leg[..840] { visits.increment(spot) }
  }

  var numbers = List<Int>()
  for index, leg in legs {
    if leg.any(spot => visits.get(spot) != 1) { numbers.push(index + 1) }
  }

  numbers
}

type Small = Int where 0 <= it <= 2
type Corners = List<(Small, Small)> where 3 <= it.size <= 7

test "the offending legs agree with a model" (drawn: Corners) {
  corners = drawn.map(((north, east)) => (Int(north), Int(east)))
  expect offenders(ring_contacts(corners)) == model_offenders(corners)
}

// Neighbors touch if they share more than their corner, or if one of them is only that corner.
fn model_contacts(corners: [(Int, Int)]) -> List<Contact> {
  count = corners.size
  legs = List.filled_by(count, at => Set.of(points_along(corners[at], corners[(at + 1) % count])))
  var contacts = List<Contact>()
  for leg, spots in legs {
    for other, other_spots in legs {
      if other == leg { continue }
      are_neighbors = (leg - other).abs() == 1 or (leg - other).abs() == count - 1
      common = spots.intersection(other_spots).size
      if common > 1
          or (common == 1 and (not are_neighbors or min(spots.size, other_spots.size) == 1)) {
        contacts.push(Contact { leg, other, are_neighbors })
        break
      }
    }
  }

  contacts
}

test "the leg that's named beside each offending one agrees with a model" (drawn: Corners) {
  corners = drawn.map(((north, east)) => (Int(north), Int(east)))
  expect ring_contacts(corners) == model_contacts(corners)
}

// A triangle, with a short leg partway along its first side.
fn with_short_leg(length: lengths.Length) -> List<Point> {
  [point(0, 0), point(0, 5), point(0, 5 + length), point(0, 10), point(10, 10), point(0, 0)]
}

test "a leg has to be over two billionths long, even in a straight run" {
  expect Parcel(with_short_leg(0.000_000_003), :corners_alone) succeeds
  expect find_contacts(with_short_leg(0.000_000_002), :corners_alone) == [
    Contact { leg: 0, other: 1, are_neighbors: true },
    Contact { leg: 1, other: 0, are_neighbors: true },
    Contact { leg: 2, other: 0, are_neighbors: false },
  ]
}
