// A call is a leg as a description gives it: a rounded bearing and distance between two corners.
import big { Integer }
import ./bearing { Angle, Bearing, Seconds, right_angle }
import ./closure
import ./deed { Leg }
import ./geometry { Point, Segment }
import ./lengths { Distance, Length, fine_per_billionth }
import ./trig

// A count of decimal places. Half of the last one has to be a whole number of billionths.
pub type Places = Int where 0 <= it <= 8

pub data Rounding { distance_places: Places, second_places: Places }

// Returns a call for each leg, given the corners that they run between, or none if a leg has none.
pub fn calls_for(legs: [Leg], corners: [Point], rounding: Rounding) -> List<Leg>? {
  require corners.size == legs.size + 1

  var calls = List<Leg>()
  for index, leg in legs {
    side = Segment { from: corners[index], to: corners[index + 1] }
    calls.push(try call_for(side, leg.comment, rounding))
  }

  calls
}

// Returns none if the distance rounds to one that no deed can have, such as 0.
fn call_for(side: Segment, comment: Str, rounding: Rounding) -> Leg? {
  north = side.to.north - side.from.north
  east = side.to.east - side.from.east
  distance = try Distance.of(rounded_length(north, east, rounding.distance_places))
  Leg { bearing: rounded_bearing(north, east, rounding.second_places), distance, comment }
}

// Returns how many billionths make 1 in the last place.
fn last_place(places: Places) -> Int { 10.pow(9 - places) }

fn rounded_length(north: Int, east: Int, places: Places) -> Length {
  // Rounding the root down to a billionth can't take it from one side of a half to the other.
  root = closure.square_root(Integer.from_i128(i128(north) * north + i128(east) * east))
  length = Length.units(root.to_int() else panic("a leg is no longer than twice the perimeter"))
  length.round(places, :half_up) else panic("a leg is no longer than twice the perimeter")
}

fn rounded_bearing(north: Int, east: Int, places: Places) -> Bearing {
  angle = rounded_angle(north.abs(), east.abs(), places)
  Bearing {
    meridian: if north >= 0 or angle == right_angle { :north } else { :south },
    angle,
    side: if east >= 0 or angle == 0 { :east } else { :west },
  }
}

// A float finds the two rounded angles that the true one is between. On a long leg it's too coarse
// to say which is nearer, so the exact sines of the angle halfway between them decide that.
fn rounded_angle(north: Int, east: Int, places: Places) -> Angle {
  require north >= 0, east >= 0

  step = last_place(places)
  estimate = F64(east).atan2(F64(north)).to_degrees() * 3600.0 * 1e9
  steps = (estimate / F64(step)).to_int() else panic("an angle is a number")
  below = Seconds.units(steps * step)
  if below == right_angle { return right_angle }

  halfway = below + Seconds.units(step / 2)
  reaches_halfway = trig.part_of(east * fine_per_billionth, trig.cosine(halfway))
    >= trig.part_of(north * fine_per_billionth, trig.sine(halfway))
  if reaches_halfway { below + Seconds.units(step) } else { below }
}
