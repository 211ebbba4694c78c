// Decides what becomes of a traverse.
import ./bearing
import ./closure { Limits }
import ./compass { Start }
import ./deed { Leg }
import ./parcel { Contact, Parcel }
import ./rough
import ./traverse { Traverse }
import ./unrounded

pub type Outcome = over_limits | not_simple(List<Contact>) | adjusted(Parcel)

pub fn adjust(traverse: Traverse, limits: Limits, start: Start) -> Outcome {
  spec with_bearings = parcel.JudgedBy.corners_and_bearings(traverse.bearings())
  claim (result is :over_limits)
    == not (closure.meets_distance(traverse, limits.max_gap)
      and closure.meets_share(traverse, limits.max_share))
  claim if result is not :over_limits {
    (result is :adjusted(_))
      == parcel.is_simple(compass.adjusted_corners(traverse, start), with_bearings)
  }

  claim if result is :adjusted(found) { found.corners == compass.adjusted_corners(traverse, start) }
  claim if result is :not_simple(contacts) {
    parcel.lists_touches(contacts, compass.adjusted_corners(traverse, start), with_bearings)
  }

  // A leg that would cross or touch another if no corner were rounded is always named.
  claim every index in 0..traverse.steps.size {
    if unrounded.intersects_any(unrounded.adjusted_corners(traverse, start), index) {
      result is :over_limits
        or (result is :not_simple(contacts) and contacts.any(contact => contact.leg == index))
    }
  }

  // No leg of an accepted deed has a bearing that's exactly opposite the next leg's.
  claim every at, step in traverse.steps {
    next = if at == traverse.steps.size - 1 { 0 } else { at + 1 }
    if bearing.differ_by_half_turn(step.bearing, traverse.steps[next].bearing) {
      result is not :adjusted(_)
    }
  }

  if not closure.meets_distance(traverse, limits.max_gap) { return :over_limits }
  if not closure.meets_share(traverse, limits.max_share) { return :over_limits }

  corners = compass.adjusted_corners(traverse, start)
  proof unrounded.no_adjusted_touch_is_hidden(traverse, start, corners)
  found = Parcel(corners, :corners_and_bearings(traverse.bearings())) catch e {
    return :not_simple(e.contacts)
  }

  :adjusted(found)
}

// Returns the rough boundary of a deed that's over a limit, if the user asked for a rough area.
pub fn rough_boundary_for(
  traverse: Traverse,
  outcome: Outcome,
  wants_rough_area: Bool,
) -> rough.Boundary? {
  claim (result is not none) == (outcome is :over_limits and wants_rough_area)
  claim if result is some(boundary) { boundary == rough.boundary(traverse) }

  if outcome is :over_limits and wants_rough_area { rough.boundary(traverse) } else { none }
}

// Returns whether any call is exactly opposite the next. The first call comes after the last.
pub spec fn has_opposite_neighbors(legs: [Leg]) -> Bool {
  any at, leg in legs {
    next = if at == legs.size - 1 { 0 } else { at + 1 }
    bearing.differ_by_half_turn(leg.bearing, legs[next].bearing)
  }
}

// No limits, start or correction can get corners for a deed that doubles back.
pub proof fn doubling_back_never_passes(legs: [Leg], limits: Limits, start: Start) {
  claim if has_opposite_neighbors(legs) and Traverse(legs) returns measured {
    adjust(measured, limits, start) is not :adjusted(_)
  }
}
