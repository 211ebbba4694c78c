// Writes an adjusted boundary as a new deed, which the program itself would accept.
import ./adjustment
import ./calls { Places, Rounding }
import ./closure { Limits }
import ./compass { Start }
import ./deed { Leg }
import ./lengths { Length }
import ./parcel { Parcel }
import ./report { Unit, length_text }
import ./traverse { Traverse }

const most_extra_places = 4

// `found` is the adjusted boundary of `legs`. Returns none if no rounding of it would be accepted.
pub fn describe(legs: [Leg], found: Parcel, limits: Limits, start: Start, unit: Unit) -> Text? {
  require found.corners.size == legs.size + 1

  for extra in 0..=most_extra_places {
    rounding = Rounding { distance_places: unit.call_places + extra, second_places: extra }
    rounded = calls.calls_for(legs, found.corners, rounding) else continue
    if write_if_accepted(rounded, rounding.distance_places, limits, start, unit) is some(text) {
      return text
    }
  }

  none
}

fn write_if_accepted(
  rounded: [Leg],
  places: Places,
  limits: Limits,
  start: Start,
  unit: Unit,
) -> Text? {
  measured = Traverse(rounded) catch _ { return none }
  :adjusted(found) = adjustment.adjust(measured, limits, start) else return none

  var text = heading(start, unit)
  for call in rounded { text.add(call_line(call, places)) }
  for line in report.closure_and_area(measured, found, unit).lines() { text.add("# {line}\n") }

  // It's the text that gets fed back, so it has to say exactly the calls that were just judged.
  read_back = deed.read_legs(text) catch _ { panic("the description can't be read") }
  if read_back != rounded { panic("the description doesn't say its own calls") }
  text
}

fn heading(start: Start, unit: Unit) -> Text {
  from = "north {length_text(start.north)}, east {length_text(start.east)}"
  "# Adjusted by the compass rule, in {unit.name}, from {from}\n"
}

fn call_line(call: Leg, places: Places) -> Text {
  // The places that are cut off are zeros, since the distance is already rounded.
  digits = call.distance.text()
  distance = digits[..digits.size - (Length.places - places)]
  space = if call.comment.is_empty() { "" } else { " " }
  "{call.bearing} {distance}{space}{call.comment}\n"
}
