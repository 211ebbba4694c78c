// The compass rule, which spreads the gap over the legs in proportion to their lengths.
import ./geometry { Point }
import ./lengths { Distance, Length, fine_per_billionth, longest }
import ./traverse { Step, Traverse }

pub type StartCoordinate = Length
  where -longest <= it <= longest, "has to be within 1000000000 of 0"

pub data Start { north: StartCoordinate, east: StartCoordinate }

pub fn Start.point(self) -> Point { Point { north: @north.units, east: @east.units } }

// Returns whether `moved` billionths is `measured - gap * length / perimeter` fine units, to within
// `roundings` times half a billionth and a fine unit.
pub spec fn is_corrected(
  moved: Int,
  measured: Int,
  gap: Int,
  length: Int,
  perimeter: Int,
  roundings: Int,
) -> Bool {
  error = (moved * fine_per_billionth - measured) * perimeter + gap * length
  allowed = roundings * (fine_per_billionth / 2 + 1) * perimeter
  -allowed <= error <= allowed
}

// Returns whether the compass rule puts `to` where it is, given that `steps` lead there from
// `from`.
pub spec fn follows_rule(
  traverse: Traverse,
  steps: [Step],
  from: Point,
  to: Point,
  roundings: Int,
) -> Bool {
  length = steps.sum(step => step.length.units)
  north = steps.sum(step => step.offset.north)
  east = steps.sum(step => step.offset.east)
  perimeter = traverse.perimeter.units
  is_corrected(to.north - from.north, north, traverse.gap.north, length, perimeter, roundings)
    and is_corrected(to.east - from.east, east, traverse.gap.east, length, perimeter, roundings)
}

// Returns the start, and then the adjusted end of each leg.
pub fn adjusted_corners(traverse: Traverse, start: Start) -> List<Point> {
  claim result.size == traverse.steps.size + 1
  claim result[0].north == start.north.units and result[0].east == start.east.units
  claim result[traverse.steps.size] == result[0]
  claim every count, corner in result {
    follows_rule(traverse, traverse.steps[..count], start.point(), corner, 1)
  }

  // No leg takes more or less than its own share, apart from the rounding of its two ends.
  claim every at, step in traverse.steps {
    follows_rule(traverse, [step], result[at], result[at + 1], 2)
  }

  origin = start.point()
  var corners: List<Point> = [origin]
  var length: Length = 0, north: i128 = 0, east: i128 = 0
  for at, step in traverse.steps {
    invariant length.units == traverse.steps[..at].sum(done => done.length.units)
    invariant north == traverse.steps[..at].sum(done => done.offset.north)
    invariant east == traverse.steps[..at].sum(done => done.offset.east)
    invariant corners.size == at + 1 and corners[0] == origin
    invariant if at == traverse.steps.size { corners[at] == origin }
    invariant every count, corner in corners {
      follows_rule(traverse, traverse.steps[..count], origin, corner, 1)
    }

    // Each corner comes from the running totals, so that it's rounded just once.
    length += step.length
    north += step.offset.north
    east += step.offset.east
    corners.push(Point {
      north: origin.north + corrected(north, traverse.gap.north, length, traverse.perimeter),
      east: origin.east + corrected(east, traverse.gap.east, length, traverse.perimeter),
    })
  }

  corners
}

// Takes `length`'s share of the gap off a measured offset, and returns the rest in billionths.
fn corrected(measured: i128, gap: i128, length: Length, perimeter: Distance) -> Int {
  claim is_corrected(result, measured, gap, length.units, perimeter.units, 1)
  claim if measured == gap and length == perimeter { result == 0 }

  share = gap.mul_div(length.units, perimeter.units, :half_even)
    else panic("a share is no larger than the gap")
  Int((measured - share).div_round(fine_per_billionth, :half_even) else never)
}
