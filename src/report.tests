import ./bearing { Bearing }
import ./compass { Start }
import ./closure { Share }
import ./deed
import ./helpers { traverse_of }

fn report_for(legs: [Leg], limits: Limits, start: Start, unit: Unit) -> Text {
  measured = Traverse(legs)
  write(legs, measured, limits, adjustment.adjust(measured, limits, start), none, unit)
}

const widest_limits = Limits { max_gap: lengths.longest, max_share: Share { one_in: 1 } }

type Fifth = Length where 0 < it <= 200_000_000
type Sides = List<(Bearing, Fifth)> where 3 <= it.size <= 5

test "no gap is over the widest limits, and any deed gets either an area or its offending legs" (
  sides: Sides,
  start: Start,
  unit: Unit,
) {
  legs = sides.map(((bearing, distance)) => Leg { bearing, distance })
  text = report_for(legs, widest_limits, start, unit)
  expect text.contains("\nArea  ") != text.contains("\n  Leg ")
}

test "the largest gap can be adjusted from the farthest start" {
  heading = each("N", "W", "S 45 E")
  start = Start { north: each(-lengths.longest, lengths.longest), east: -lengths.longest }
  legs = deed.read_legs("{heading} 999999998\n{heading} 1\n{heading} 1", :ft)
  text = report_for(legs, widest_limits, start, :ft)
  expect text.contains("Misclosure  1000000000.0000 ft") and text.count("overlaps") == 3
}

fn misclosure_line(legs: Str) -> Text { summary(traverse_of(legs), widest_limits, :ft).lines()[2] }

test "a misclosure that ends in a half is rounded away from zero" {
  expect misclosure_line("N 100.12345; E 100; S 100; W 100")
    == "Misclosure  0.1235 ft (north 0.1235, east 0.0000)"
}

test "a misclosure's north part on a half is rounded away from zero, when slanting legs cancel" {
  expect misclosure_line("N 20 E 100; E 100; S 20 W 70; S 20 W 30; N 0.00005; W 100")
    == "Misclosure  0.0001 ft (north 0.0001, east 0.0000)"
}

test "a gap that's only just over its limit isn't shown as equal to it" {
  lot = traverse_of("N 0 0 0.000000001 E 100; E 100; S 99.707; W 100")
  expect missed_limits(lot, Limits { ..widest_limits, max_gap: 0.293 }, :ft)
    .ends_with("The gap of 0.293000001 ft is over the limit of 0.293 ft.\n")
}

test "a deed that's over a share limit isn't shown as having that precision" {
  lot = traverse_of("N 30 0 0.000000001 E 100; S 60 E 100; S 30 W 100; N 60 W 100")
  expect not closure.meets_share(lot, Share { one_in: 825_059_224_989_067 })
  expect summary(lot, widest_limits, :ft).lines()[3] == "Precision   1:825059224989066"
}
