import ./bearing { Angle }
import ./closure { MaxGap, Parts, Share }
import ./helpers { offenders, traverse_of, turned }
import ./lengths

fn adjust_within(traverse: Traverse, max_gap: MaxGap, one_in: Parts) -> Outcome {
  adjust(traverse, Limits { max_gap, max_share: Share { one_in } }, Start { north: 0, east: 0 })
}

fn contacts_within(traverse: Traverse, max_gap: MaxGap, one_in: Parts) -> List<Contact> {
  :not_simple(contacts) = adjust_within(traverse, max_gap, one_in) else panic("it isn't rejected")
  contacts
}

test "the gap has to meet both limits" {
  lot = traverse_of("N 300.03; E 199.96; S 299.97; W 200.04")
  expect adjust_within(lot, 0.1, 10_000) is :adjusted(_)
  expect adjust_within(lot, 0.09, 10_000) is :over_limits
  expect adjust_within(lot, 0.1, 10_001) is :over_limits
}

test "it's the adjusted boundary that has to be simple" {
  // As measured, the last leg overshoots across the first.
  expect adjust_within(traverse_of("N 45 E 141.42; S 99.98; W 100.05"), 1, 100) is :adjusted(_)

  // As measured, a notch stops 0.01 short of the first leg. The correction carries it across.
  near_miss = traverse_of("N 100; E 50; S 40; W 49.99; S 20; E 49.99; S 40; W 49.5")
  expect offenders(contacts_within(near_miss, 1, 100)) == [1, 4, 6]
}

test "legs that all run one way shrink to a point, and get no area" {
  expect offenders(contacts_within(traverse_of("N 1; N 2; N 3"), 6, 1)) == [1, 2, 3]
}

test "due bearings are opposite however they're lettered" {
  (north, south) = (each("N", "N 0 W"), each("S", "S 0 W"))
  upward = traverse_of("N 100; E 50; {north} 20; {south} 20; E 50; S 100; W 100.01")
  expect offenders(contacts_within(upward, 1, 1)) == [3, 4]

  (east, west) = (each("E", "S 90 E"), each("W", "S 90 W"))
  sideways = traverse_of("E 100; N 50; {east} 20; {west} 20; N 50; W 100; S 100.01")
  expect offenders(contacts_within(sideways, 1, 1)) == [3, 4]
}

test "bearings that are a billionth of a second from opposite are judged by their corners" {
  back = "S 0 0 0.000000001 {each("E", "W")} 20"
  lot = traverse_of("N 100; E 50; N 20; {back}; E 50; S 100; W 100.01")
  expect adjust_within(lot, 1, 1) is :adjusted(_)
}

test "a deed that doubles back is judged by its limits first" {
  lot = traverse_of("N 100; E 50; N 20; S 20; E 50; S 100; W 100.01")
  expect adjust_within(lot, 0.009, 1) is :over_limits
}

// A lot that's 50 wide, with a notch that reaches `depth` toward its first leg.
fn turned_notch(angle: Angle, depth: lengths.Distance) -> Traverse {
  turned(angle, [(0, 100), (1, 50), (2, 40), (3, depth), (2, 20), (1, depth), (2, 40), (3, 50)])
}

test "rounding never hides a touch, at any bearing" (angle: Angle) {
  expect offenders(contacts_within(turned_notch(angle, 50), 0, 1)) == [1, 4, 5, 6]

  spike = turned(angle, [(0, 130), (2, 30), (1, 50), (2, 100), (3, 50)])
  expect offenders(contacts_within(spike, 0, 1)) == [1, 2, 3]
}

test "a miss by five billionths isn't a touch, at any bearing" (angle: Angle) {
  expect adjust_within(turned_notch(angle, 49.999_999_995), 0, 1) is :adjusted(_)
}
