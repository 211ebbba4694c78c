// Decides what becomes of a traverse.
import ./closure { Limits }
import ./compass { Start }
import ./parcel { Contact, Parcel }
import ./traverse { Traverse }
import ./unrounded

pub type Outcome = over_limits | not_simple(List<Contact>) | adjusted(Parcel)

pub fn adjust(traverse: Traverse, limits: Limits, start: Start) -> Outcome {
  claim (result is :over_limits)
    == not (closure.meets_distance(traverse, limits.max_gap)
      and closure.meets_share(traverse, limits.max_share))
  claim if result is not :over_limits {
    (result is :adjusted(_)) == parcel.is_simple(compass.adjusted_corners(traverse, start))
  }

  claim if result is :adjusted(found) { found.corners == compass.adjusted_corners(traverse, start) }
  claim if result is :not_simple(contacts) {
    parcel.names_offenders(contacts, compass.adjusted_corners(traverse, start))
      and parcel.lists_touches(contacts, compass.adjusted_corners(traverse, start))
  }

  // A leg that would cross or touch another if no corner were rounded is always named.
  claim every index in 0..traverse.steps.size {
    if unrounded.offends(traverse, start, index) {
      result is :over_limits
        or (result is :not_simple(contacts) and contacts.any(contact => contact.leg == index))
    }
  }

  if not closure.meets_distance(traverse, limits.max_gap) { return :over_limits }
  if not closure.meets_share(traverse, limits.max_share) { return :over_limits }

  corners = compass.adjusted_corners(traverse, start)
  proof unrounded.no_touch_is_hidden(traverse, start, corners)
  found = Parcel(corners) catch e { return :not_simple(e.contacts) }

  :adjusted(found)
}
