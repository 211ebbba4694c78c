import ./bearing { Bearing }
import ./closure { MaxGap, Share }
import ./helpers { deed_of }
import ./lengths

const origin = Start { north: 0, east: 0 }

// Returns the calls for a deed that has semicolons between its legs, and that has to be accepted.
fn calls_of(text: Str, max_gap: MaxGap, one_in: Int = 1, unit: Unit = :ft) -> List<Text>? {
  legs = deed.read_legs(deed_of(text), unit)
  limits = Limits { max_gap, max_share: Share { one_in } }
  :adjusted(found) = adjustment.adjust(Traverse(legs), limits, origin) else panic("it's refused")
  description = try describe(legs, found, limits, origin, unit)
  description.lines().filter(line => not line.starts_with("#")).map(line => "{line}")
}

// A notch that stops short of the first leg, by as much as `depth` is less than 100.
fn notched_square(depth: Str) -> Text {
  "E 100; N 100; W 40; S {depth}; W 20; N {depth}; W 40; S 100"
}

test "the fewest extra places that keep the boundary simple are used, up to four" {
  depth = each("99.99", "99.999", "99.9999", "99.99999", "99.999999")
  expect calls_of(notched_square(depth), 0)?.get(3) == "S 00°00'00\" E {depth}"
  expect calls_of(notched_square("99.9999999"), 0) is none
}

test "a description in meters has one place more than one in feet" {
  depth = each("99.999", "99.9999999")
  expect calls_of(notched_square(depth), 0, unit: :m)?.get(3) == "S 00°00'00\" E {depth}"
  expect calls_of(notched_square("99.99999999"), 0, unit: :m) is none
}

test "either limit can give a description more places" {
  // To two places, the gap is 0.01 in 320.01.
  lot = "N 100.004; E 60; S 50.006; S 49.998; W 60"
  expect calls_of(lot, 0.01, 32_001)?.get(0) == `N 00°00'00" E 100.00`
  expect calls_of(lot, 0.009, 32_001)?.get(0) == `N 00°00'00" E 100.004`
  expect calls_of(lot, 0.01, 32_002)?.get(0) == `N 00°00'00" E 100.004`
}

test "each rounding is made from the corners, and not from one with more places" {
  expect calls_of("N 10.0049; E 10; S 10.0049; W 10", 0)?.get(0) == `N 00°00'00" E 10.00`
}

test "a leg that would round to nothing gets more places, and is never dropped" {
  expect calls_of("N 10; E 0.004; E 10; S 10; W 10.004", 1)?.get(1) == `N 90°00'00" E 0.004`
  expect calls_of("N 10; E 0.0000004; E 10; S 10; W 10.0000004", 1) is none
}

test "a perimeter that would round to more than the longest gets more places" {
  lot = "N 250000000.005; E 249999999.995; S 250000000.005; W 249999999.995"
  expect calls_of(lot, 0)?.get(0) == `N 00°00'00" E 250000000.005`
}

type Third = Length where 0 < it <= 333_333_333
type Sides = List<(Bearing, Third, Text)> where it.size == 3

test "any description is accepted back in just its own unit, with the figures that are under it" (
  sides: Sides,
  start: Start,
  unit: Unit,
) {
  // A comment can be any text that the reader lets through.
  text =
    sides.map(((bearing, distance, words)) => "{bearing} {distance} #{words.replace("\n", "")}")
  legs = deed.read_legs(text.join("\n"), unit) catch _ { return }
  limits = Limits { max_gap: lengths.longest, max_share: Share { one_in: 1 } }
  :adjusted(found) = adjustment.adjust(Traverse(legs), limits, start) else return
  description = describe(legs, found, limits, start, unit) else return

  other: Unit = if unit is :ft { :m } else { :ft }
  expect deed.read_legs(description, other) fails deed.BadLine { number: 1, .. }

  fed_back = deed.read_legs(description, unit)
  expect fed_back.map(leg => leg.comment) == legs.map(leg => leg.comment)

  outcome = adjustment.adjust(Traverse(fed_back), limits, start)
  expect outcome is :adjusted(_)

  lines = report.write(fed_back, Traverse(fed_back), limits, outcome, none, unit).lines()
  expect description.ends_with("\n# {lines[2]}\n# {lines[3]}\n# {lines[lines.size - 1]}\n")
}
