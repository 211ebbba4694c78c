import ./bearing { Bearing }
import ./deed { Leg }
import ./helpers { offenders, point, traverse_of }
import ./lengths { Length }

fn rough_contacts(legs: Str) -> List<Contact> {
  :not_simple(contacts) = boundary(traverse_of(legs)) else panic("it isn't rejected")
  contacts
}

test "the corners are where the calls lead, and the last leg runs to the start" {
  :simple(found) = boundary(traverse_of("N 100; E 100; S 101; W 90")) else panic("it's simple")
  expect found.corners == [point(0, 0), point(100, 0), point(100, 100), point(-1, 100), point(0, 0)]
}

test "rounding doesn't build up from one corner to the next" {
  // Each slanting leg goes 86.602540378444 north.
  corners = unadjusted_corners(traverse_of("N 30 E 100; N 30 E 100; N 30 E 100; S 1; W 1"))
  expect corners[1..4]
    == [point(86.602_540_378, 50), point(173.205_080_757, 100), point(259.807_621_135, 150)]
}

type LastDistance = Length where 0 < it <= 999_999_000

test "the last leg's own call makes no difference" (bearing: Bearing, distance: LastDistance) {
  legs = deed.read_legs("N 30 E 400\nS 60 E 300", :ft)
  expect boundary(Traverse(legs + [Leg { bearing, distance }]))
    == boundary(traverse_of("N 30 E 400; S 60 E 300; S 66 52 W 500"))
}

test "legs that cross or touch are named, including the one that's run to the start" {
  expect offenders(rough_contacts("N 100; E 50; S 50; W 100; S 50; E 10")) == [1, 4]
  expect offenders(rough_contacts("N 100; E 50; S 50; W 50; S 45 E 50; W 10")) == [1, 4, 5]

  // The deed's own last call would keep clear.
  expect offenders(rough_contacts("N 100; E 100; N 100; E 10")) == [2, 4]
}

test "a last call that would cross isn't an offense, since it isn't followed" {
  expect boundary(traverse_of("N 100; E 100; S 90; W 150")) is :simple(_)
}

test "a last call that's opposite a neighbor isn't an offense, since it isn't followed" {
  expect boundary(traverse_of("N 100; E 100; S 90; {each("N", "S")} 5")) is :simple(_)
}

test "a flat boundary isn't simple, and nor is one whose last leg has no length" {
  expect offenders(rough_contacts("N 1; N 2; E 3")) == [1, 2, 3]
  expect offenders(rough_contacts("N 100; E 100; S 100; W 100; N 5")) == [1, 4, 5]
}
