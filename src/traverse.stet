// Follows a deed's legs, and finds how far from the start they end.
import ./bearing { Bearing }
import ./deed { Leg }
import ./lengths { Distance, Length, to_fine }
import ./trig

// A movement, in fine units. South and west are negative.
pub data Offset { north: i128, east: i128 }

// A leg's bearing and length, with its latitude and departure.
pub data Step { bearing: Bearing, length: Distance, offset: Offset }

pub type Traverse {
  pub readonly steps: List<Step>,
  pub readonly perimeter: Distance,
  pub readonly gap: Offset,  // from the first point to the last
}
  claim @steps.size >= 3
  claim @perimeter.units == @steps.sum(step => step.length.units)
  claim @gap.north == @steps.sum(step => step.offset.north)
  claim @gap.east == @steps.sum(step => step.offset.east)

pub table Unusable | message: Str {
  too_few_legs     | "a boundary needs at least 3 legs"
  too_long         | "the perimeter can't be more than 1000000000"
}

fn step_for(leg: Leg) -> Step {
  claim result.bearing == leg.bearing and result.length == leg.distance

  length = to_fine(leg.distance)
  north = trig.part_of(length, trig.cosine(leg.bearing.angle)) * leg.bearing.meridian.sign
  east = trig.part_of(length, trig.sine(leg.bearing.angle)) * leg.bearing.side.sign
  Step { bearing: leg.bearing, length: leg.distance, offset: Offset { north, east } }
}

pub fn Traverse.new(legs: [Leg]) -> Traverse {
  claim fails == (legs.size < 3 or legs.sum(leg => leg.distance.units) > lengths.longest.units)
  claim if succeeds { result.steps == legs.map(step_for) }
  claim if succeeds {
    every at, leg in legs { result.steps[at].bearing == leg.bearing }
  }

  if legs.size < 3 { fail Unusable.too_few_legs }

  var steps = List<Step>(), perimeter: Length = 0, gap = Offset { north: 0, east: 0 }
  for leg in legs {
    perimeter += leg.distance
    if perimeter > lengths.longest { fail Unusable.too_long }
    step = step_for(leg)
    gap.north += step.offset.north
    gap.east += step.offset.east
    steps.push(step)
  }

  Traverse { steps, perimeter, gap }
}

pub fn Traverse.bearings(self) -> List<Bearing> {
  claim result.size == @steps.size and every at, step in @steps { result[at] == step.bearing }

  @steps.map(step => step.bearing)
}
