// A call is a leg as a description gives it: a rounded bearing and distance between two corners.
import big { Integer }
import ./bearing { Angle, Bearing, Seconds, right_angle }
import ./closure { square }
import ./deed { Leg }
import ./geometry { Point, Segment }
import ./lengths { Distance, Length, fine_per_billionth }
import ./trig

// A count of decimal places. Half of the last one has to be a whole number of billionths.
pub type Places = Int where 0 <= it <= 8

pub data Rounding { distance_places: Places, second_places: Places }

// Returns whether `billionths` is a figure with at most that many decimal places.
pub spec fn has_places(billionths: Int, places: Places) -> Bool {
  billionths % (2 * half_place(places)) == 0
}

// Returns half of the last place, in billionths. It's written out, so that a change to `last_place`
// can't change what's claimed.
pub spec fn half_place(places: Places) -> Int {
  match places {
    0 => 500_000_000
    1 => 50_000_000
    2 => 5_000_000
    3 => 500_000
    4 => 50_000
    5 => 5_000
    6 => 500
    7 => 50
    else => 5
  }
}

// Returns whether the length of that movement rounds to `billionths`, with halves rounded up. Both
// sides are squared, so no square root is rounded.
pub spec fn rounds_to(north: Int, east: Int, places: Places, billionths: Int) -> Bool {
  half = half_place(places)
  billionths >= 0
    and has_places(billionths, places)
    and square(max(billionths - half, 0))
      <= square(north) + square(east)
      < square(billionths + half)
}

// Returns whether the distance between two corners rounds to 0, or to more than a billion.
pub spec fn rounds_out_of_range(from: Point, to: Point, places: Places) -> Bool {
  squared = square(to.north - from.north) + square(to.east - from.east)
  half = half_place(places)
  squared < square(half) or squared >= square(lengths.longest.units + half)
}

// Returns whether the bearing has the letters for that movement. At 0 degrees it has to end in E,
// and at 90 to begin with N.
pub spec fn has_quadrant(heading: Bearing, north: Int, east: Int) -> Bool {
  (heading.meridian is :north) == (north >= 0 or heading.angle == 90 * 3600)
    and (heading.side is :east) == (east >= 0 or heading.angle == 0)
}

// This doesn't say that the angle is the nearest one, which rests on the trigonometry.
pub spec fn is_call_for(call: Leg, from: Point, to: Point, rounding: Rounding) -> Bool {
  (north, east) = (to.north - from.north, to.east - from.east)
  rounds_to(north, east, rounding.distance_places, call.distance.units)
    and has_quadrant(call.bearing, north, east)
    and has_places(call.bearing.angle.units, rounding.second_places)
}

// Returns whether there's one call for each leg, in order, with that leg's comment and corners.
pub spec fn are_calls_for(calls: [Leg], legs: [Leg], corners: [Point], rounding: Rounding) -> Bool {
  calls.size == legs.size and corners.size > legs.size and every at, call in calls {
    call.comment == legs[at].comment and is_call_for(call, corners[at], corners[at + 1], rounding)
  }
}

// Returns a call for each leg, given the corners that they run between, or none if a leg has none.
pub fn calls_for(legs: [Leg], corners: [Point], rounding: Rounding) -> List<Leg>? {
  require corners.size == legs.size + 1
  claim if result is some(found) { are_calls_for(found, legs, corners, rounding) }
  claim (result is none) == any at in 0..legs.size {
    rounds_out_of_range(corners[at], corners[at + 1], rounding.distance_places)
  }

  var calls = List<Leg>()
  for index, leg in legs {
    side = Segment { from: corners[index], to: corners[index + 1] }
    calls.push(try call_for(side, leg.comment, rounding))
  }

  calls
}

// Returns none if the distance rounds to one that no deed can have, such as 0.
fn call_for(side: Segment, comment: Str, rounding: Rounding) -> Leg? {
  claim (result is none) == rounds_out_of_range(side.from, side.to, rounding.distance_places)
  claim if result is some(call) {
    call.comment == comment and is_call_for(call, side.from, side.to, rounding)
  }

  north = side.to.north - side.from.north
  east = side.to.east - side.from.east
  distance = try Distance.of(rounded_length(north, east, rounding.distance_places))
  Leg { bearing: rounded_bearing(north, east, rounding.second_places), distance, comment }
}

// Returns how many billionths make 1 in the last place.
fn last_place(places: Places) -> Int {
  claim result == 2 * half_place(places)

  10.pow(9 - places)
}

fn rounded_length(north: Int, east: Int, places: Places) -> Length {
  claim rounds_to(north, east, places, result.units)

  // Rounding the root down to a billionth can't take it from one side of a half to the other.
  root = closure.square_root(Integer.from_i128(i128(north) * north + i128(east) * east))
  length = Length.units(root.to_int() else panic("a leg is no longer than twice the perimeter"))
  rounded = length.round(places, :half_up) else panic("a leg is no longer than twice the perimeter")
  proof closure.squares_keep_order(max(rounded.units - half_place(places), 0), length.units)
  proof closure.squares_keep_order(length.units + 1, rounded.units + half_place(places))
  rounded
}

fn rounded_bearing(north: Int, east: Int, places: Places) -> Bearing {
  claim has_quadrant(result, north, east) and has_places(result.angle.units, places)

  angle = rounded_angle(north.abs(), east.abs(), places)
  Bearing {
    meridian: if north >= 0 or angle == right_angle { :north } else { :south },
    angle,
    side: if east >= 0 or angle == 0 { :east } else { :west },
  }
}

// A float finds the two rounded angles that the true one is between. On a long leg it's too coarse
// to say which is nearer, so the exact sines of the angle halfway between them decide that.
fn rounded_angle(north: Int, east: Int, places: Places) -> Angle {
  require north >= 0, east >= 0
  claim has_places(result.units, places)

  step = last_place(places)
  estimate = F64(east).atan2(F64(north)).to_degrees() * 3600.0 * 1e9
  steps = (estimate / F64(step)).to_int() else panic("an angle is a number")
  below = Seconds.units(steps * step)
  if below == right_angle { return right_angle }

  halfway = below + Seconds.units(step / 2)
  reaches_halfway = trig.part_of(east * fine_per_billionth, trig.cosine(halfway))
    >= trig.part_of(north * fine_per_billionth, trig.sine(halfway))
  if reaches_halfway { below + Seconds.units(step) } else { below }
}
