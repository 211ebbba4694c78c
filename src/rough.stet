// A deed's rough boundary: its own calls with no correction, and the last leg run to the start.
// It's drawn from 0, 0, so neither the start's coordinates nor the limits can affect it.
import ./geometry { Point }
import ./lengths { fine_per_billionth }
import ./parcel { Contact, Parcel }
import ./traverse { Traverse }
import ./unrounded

pub type Boundary = simple(Parcel) | not_simple(List<Contact>)

pub fn boundary(traverse: Traverse) -> Boundary {
  claim (result is :simple(_)) == parcel.is_simple(unadjusted_corners(traverse), :corners_alone)
  claim if result is :simple(found) { found.corners == unadjusted_corners(traverse) }
  claim if result is :not_simple(contacts) {
    parcel.lists_touches(contacts, unadjusted_corners(traverse), :corners_alone)
  }

  // A leg that would cross or touch another if no corner were rounded is always named.
  claim every index in 0..traverse.steps.size {
    if unrounded.intersects_any(unrounded.rough_corners(traverse), index) {
      result is :not_simple(contacts) and contacts.any(contact => contact.leg == index)
    }
  }

  corners = unadjusted_corners(traverse)
  proof unrounded.no_rough_touch_is_hidden(traverse, corners)

  // The bearings don't count, since the last leg doesn't follow its own.
  found = Parcel(corners, :corners_alone) catch e { return :not_simple(e.contacts) }

  :simple(found)
}

// Returns whether `kept` billionths is as near as can be to `measured` fine units.
spec fn is_nearest(kept: Int, measured: Int) -> Bool {
  -fine_per_billionth <= 2 * (kept * fine_per_billionth - measured) <= fine_per_billionth
}

// Returns whether the corner is where the first `count` calls lead.
spec fn is_reached(traverse: Traverse, count: Int, corner: Point) -> Bool {
  0 <= count <= traverse.steps.size
    and is_nearest(corner.north, traverse.steps[..count].sum(step => step.offset.north))
    and is_nearest(corner.east, traverse.steps[..count].sum(step => step.offset.east))
}

// Returns the corner where each leg begins, and then the start again.
fn unadjusted_corners(traverse: Traverse) -> List<Point> {
  claim result.size == traverse.steps.size + 1
  claim result[0] == Point { north: 0, east: 0 } and result[traverse.steps.size] == result[0]
  claim every count in 0..traverse.steps.size { is_reached(traverse, count, result[count]) }

  var corners = List<Point>(), north: i128 = 0, east: i128 = 0
  for at, step in traverse.steps {
    invariant north == traverse.steps[..at].sum(done => done.offset.north)
    invariant east == traverse.steps[..at].sum(done => done.offset.east)

    // Each corner comes from the running totals, so that it's rounded just once.
    corners.push(Point { north: to_billionths(north), east: to_billionths(east) })
    north += step.offset.north
    east += step.offset.east
  }

  corners.push(corners[0])
  corners
}

fn to_billionths(fine: i128) -> Int {
  Int(fine.div_round(fine_per_billionth, :half_even) else never)
}
