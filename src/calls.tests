import ./helpers { point }
import ./lengths { to_fine }

// Returns the call to a point from the origin, with two places of distance and whole seconds, and
// then `extra` places more.
fn call_to(north: Length, east: Length, extra: Int) -> Text {
  side = Segment { from: point(0, 0), to: point(north, east) }
  rounding = Rounding { distance_places: 2 + extra, second_places: extra }
  call = call_for(side, "", rounding) else return "no call"
  "{call.bearing} {call.distance.text().without_trailing_zeros()}"
}

test "a call is in the quadrant that its leg points to" {
  expect call_to(4, 3, 0) == `N 36°52'12" E 5`
  expect call_to(-4, 3, 0) == `S 36°52'12" E 5`
  expect call_to(-3, -4, 0) == `S 53°07'48" W 5`
  expect call_to(3, -4, 0) == `N 53°07'48" W 5`
}

test "extra places go to both the seconds and the distance" {
  expect call_to(2, 1, 0) == `N 26°33'54" E 2.24`
  expect call_to(2, 1, 1) == `N 26°33'54.2" E 2.236`
  expect call_to(2, 1, 4) == `N 26°33'54.1842" E 2.236068`
}

test "seconds carry into minutes and degrees" {
  expect call_to(1000, 999.997, 1) == `N 44°59'59.7" E 1414.211`
  expect call_to(1000, 999.997, 0) == `N 45°00'00" E 1414.21`
}

test "a bearing that rounds to 0 degrees ends in E, and one that rounds to 90 begins with N" {
  aside: Length = each(-0.0002, 0, 0.0002)
  expect call_to(100, aside, 0) == `N 00°00'00" E 100`
  expect call_to(-100, aside, 0) == `S 00°00'00" E 100`
  expect call_to(aside, 100, 0) == `N 90°00'00" E 100`
  expect call_to(aside, -100, 0) == `N 90°00'00" W 100`
}

test "a bearing that's a second from 0 or 90 degrees keeps its own letters" {
  expect call_to(-100, -0.0003, 0) == `S 00°00'01" W 100`
  expect call_to(-0.0003, -100, 0) == `S 89°59'59" W 100`
}

test "a distance that's on a half rounds up" {
  expect call_to(0.804, 0.603, 0) == `N 36°52'12" E 1.01`
  expect call_to(0.804, 0.602_999_999, 0) == `N 36°52'12" E 1`
  expect call_to(400_000_000.004_999_999, 0, 0) == `N 00°00'00" E 400000000`
}

test "a distance that rounds to nothing gives no call" {
  expect call_to(0.004_999_999, 0, 0) == "no call"
  expect call_to(0.004_999_999, 0, 1) == `N 00°00'00" E 0.005`
}

test "the longest legs round the right way, two billionths to either side of a half" (
  angle: Angle,
  places: Places,
) {
  step = Seconds.units(10.pow(9 - places))
  below = min(angle.round(places, :down) else panic("it fits"), right_angle - step)
  halfway = below + step.div(2, :down)
  length = to_fine(lengths.longest)
  north = Int(trig.part_of(length, trig.cosine(halfway)) / fine_per_billionth)
  east = Int(trig.part_of(length, trig.sine(halfway)) / fine_per_billionth)
  expect rounded_angle(north + 2, east - 2, places) == below
  expect rounded_angle(north - 2, east + 2, places) == below + step
}

test "the longest legs get the rounded angle that they're right beside" (
  angle: Angle,
  places: Places,
) {
  rounded = angle.round(places, :down) else panic("it fits")
  length = to_fine(lengths.longest)
  north = Int(trig.part_of(length, trig.cosine(rounded)) / fine_per_billionth)
  east = Int(trig.part_of(length, trig.sine(rounded)) / fine_per_billionth)
  expect rounded_angle(north + each(0, 2), east + each(0, 2), places) == rounded
}
