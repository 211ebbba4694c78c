// Writes an adjusted boundary as a new deed, which the program itself would accept.
import ./adjustment
import ./calls { Places, Rounding }
import ./closure { Limits }
import ./compass { Start }
import ./deed { Leg }
import ./lengths { Length }
import ./parcel { Parcel }
import ./report { length_text }
import ./traverse { Traverse }
import ./units { Unit }

const most_extra_places = 4

// Returns whether the program would accept these legs.
pub spec fn is_accepted(legs: [Leg], limits: Limits, start: Start) -> Bool {
  Traverse(legs) returns measured and adjustment.adjust(measured, limits, start) is :adjusted(_)
}

pub spec fn works(
  legs: [Leg],
  found: Parcel,
  limits: Limits,
  start: Start,
  rounding: Rounding,
) -> Bool {
  found.corners.size == legs.size + 1
    and calls.calls_for(legs, found.corners, rounding) is some(rounded)
    and is_accepted(rounded, limits, start)
}

// `found` is the adjusted boundary of `legs`. Returns none if no rounding of it would be accepted.
pub fn describe(legs: [Leg], found: Parcel, limits: Limits, start: Start, unit: Unit) -> Text? {
  require found.corners.size == legs.size + 1

  // Fed back, it's accepted, and has the figures that are written under it.
  claim if result is some(text) {
    deed.read_legs(text, unit) returns read
      and (Traverse(read) returns measured
        and (adjustment.adjust(measured, limits, start) is :adjusted(again)
          and text.ends_with(footer(measured, again, unit))))
  }

  // Rounding never leaves it with a call that's exactly opposite the next.
  claim if result is some(text) {
    deed.read_legs(text, unit) returns read and not adjustment.has_opposite_neighbors(read)
  }

  // It says the rounded calls and nothing else, with the fewest extra places that work.
  claim if result is some(text) {
    deed.read_legs(text, unit) returns read and any extra in 0..=4 {
      calls.are_calls_for(read, legs, found.corners, rounding_with(extra, unit))
        and every fewer in 0..extra {
          not works(legs, found, limits, start, rounding_with(fewer, unit))
        }
    }
  }

  claim if result is none {
    every extra in 0..=4 {
      not works(legs, found, limits, start, rounding_with(extra, unit))
    }
  }

  for extra in 0..=most_extra_places {
    rounding = rounding_with(extra, unit)
    rounded = calls.calls_for(legs, found.corners, rounding) else continue
    if write_if_accepted(rounded, rounding.distance_places, limits, start, unit) is some(text) {
      return text
    }
  }

  none
}

fn rounding_with(extra: Int, unit: Unit) -> Rounding {
  Rounding { distance_places: unit.call_places + extra, second_places: extra }
}

fn write_if_accepted(
  rounded: [Leg],
  places: Places,
  limits: Limits,
  start: Start,
  unit: Unit,
) -> Text? {
  claim (result is not none) == is_accepted(rounded, limits, start)
  claim if result is some(text) { deed.read_legs(text, unit) returns read and read == rounded }
  claim if result is not none { not adjustment.has_opposite_neighbors(rounded) }
  claim if result is some(text) {
    Traverse(rounded) returns measured
      and adjustment.adjust(measured, limits, start) is :adjusted(again)
      and text.ends_with(footer(measured, again, unit))
  }

  measured = Traverse(rounded) catch _ { return none }
  :adjusted(found) = adjustment.adjust(measured, limits, start) else return none
  proof adjustment.doubling_back_never_passes(rounded, limits, start)

  var text = heading(start, unit)
  for call in rounded { text.add(call_line(call, places)) }
  text.add(footer(measured, found, unit))

  // It's the text that gets fed back, so it has to say exactly the calls that were just judged.
  read_back = deed.read_legs(text, unit) catch _ { panic("the description can't be read") }
  if read_back != rounded { panic("the description doesn't say its own calls") }
  text
}

fn heading(start: Start, unit: Unit) -> Text {
  from = "north {length_text(start.north)}, east {length_text(start.east)}"
  "{unit.heading} from {from}\n"
}

fn footer(measured: Traverse, found: Parcel, unit: Unit) -> Text {
  report.closure_and_area(measured, found, unit).lines().map(line => "# {line}\n").join("")
}

fn call_line(call: Leg, places: Places) -> Text {
  // The places that are cut off are zeros, since the distance is already rounded.
  digits = call.distance.text()
  distance = digits[..digits.size - (Length.places - places)]
  space = if call.comment.is_empty() { "" } else { " " }
  "{call.bearing} {distance}{space}{call.comment}\n"
}
