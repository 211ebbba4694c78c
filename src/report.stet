// Words the result. This is the only place where the report's figures are rounded for display.
import big { Integer }
import unicode
import ./adjustment { Outcome }
import ./closure { Limits }
import ./deed { Leg }
import ./geometry { Point }
import ./lengths { Length, to_fine }
import ./parcel { Contact, Parcel }
import ./rough
import ./traverse { Traverse }
import ./units { Unit }

pub fn write(
  legs: [Leg],
  traverse: Traverse,
  limits: Limits,
  outcome: Outcome,
  rough_boundary: rough.Boundary?,
  unit: Unit,
) -> Text {
  claim if outcome is not :adjusted(_) { area never called }
  claim if outcome is not :adjusted(_) { corners never called }

  // The only other area is the rough one, for a deed that's over a limit.
  claim before area_figures(measured, _) {
    outcome == :adjusted(measured)
      or (outcome is :over_limits and rough_boundary == :simple(measured))
  }

  verdict = match outcome {
    :over_limits => {
      missed = missed_limits(traverse, limits, unit)
      match rough_boundary {
        none => over_limits(missed)
        some(:simple(found)) => over_limits_with_rough_area(missed, legs, found, unit)
        some(:not_simple(contacts)) =>
          "{over_limits(missed)}\n{no_rough_area(legs, contacts, unit)}"
      }
    }
    :not_simple(contacts) => not_simple(legs, contacts, unit)
    :adjusted(found) =>
      "Adjusted by the compass rule.\n\n{corners(legs, found)}\n{area(found, unit)}"
  }

  "{summary(traverse, limits, unit)}\n{verdict}"
}

// Returns just the Misclosure, Precision and Area lines of an accepted deed's report.
pub fn closure_and_area(traverse: Traverse, found: Parcel, unit: Unit) -> Text {
  unicode.format_table(closure_rows(traverse, unit), []) + area(found, unit)
}

fn summary(traverse: Traverse, limits: Limits, unit: Unit) -> Text {
  var rows: List<List<Text>> = [
    ["Legs", "{traverse.steps.size}"],
    ["Perimeter", "{length_text(traverse.perimeter)} {unit.name}"],
  ]
  rows.append(closure_rows(traverse, unit))
  rows.push(["Limits", "{exact_text(limits.max_gap)} {unit.name} and {limits.max_share}"])
  unicode.format_table(rows, [])
}

fn closure_rows(traverse: Traverse, unit: Unit) -> List<List<Text>> {
  gap = closure.shown_gap(traverse)
  direction = "north {fine_text(gap.north)}, east {fine_text(gap.east)}"
  precision = if closure.precision(traverse) is some(parts) {
    "1:{parts}"
  } else {
    "closes exactly"
  }

  [["Misclosure", "{fine_text(gap.length)} {unit.name} ({direction})"], ["Precision", precision]]
}

// Returns a line for each limit that the gap is over.
fn missed_limits(traverse: Traverse, limits: Limits, unit: Unit) -> Text {
  var text = ""
  if not closure.meets_distance(traverse, limits.max_gap) {
    gap = closure.rounded_up_gap(traverse)
    text.add(
      "  The gap of {exact_text(gap)} {unit.name} is over the limit of {exact_text(limits.max_gap)} {unit.name}.\n"
    )
  }

  if not closure.meets_share(traverse, limits.max_share) {
    text.add("  The gap is more than {limits.max_share} of the perimeter.\n")
  }

  text
}

const too_large = "Not adjusted: the misclosure is too large"

fn over_limits(missed: Str) -> Text { "{too_large}, so there are no corners or area.\n{missed}" }

fn over_limits_with_rough_area(missed: Str, legs: [Leg], found: Parcel, unit: Unit) -> Text {
  "{too_large}, so there are no corners.\n{missed}\n"
    + "Rough area  {area_figures(found, unit)}, unadjusted, {rough_closing(legs)}\n"
}

fn no_rough_area(legs: [Leg], contacts: [Contact], unit: Unit) -> Text {
  lines = contact_lines(contacts, index => {
    if index == legs.size - 1 { "run to the start" } else { call_text(legs[index], unit) }
  })

  "No rough area: {rough_closing(legs)}, the unadjusted boundary would cross or touch itself.\n"
    + lines
}

fn rough_closing(legs: [Leg]) -> Text { "with leg {legs.size} run to the start" }

fn not_simple(legs: [Leg], contacts: [Contact], unit: Unit) -> Text {
  "Adjustment rejected: the boundary would cross or touch itself, so there are no corners or area.\n"
    + contact_lines(contacts, index => call_text(legs[index], unit))
}

// `call_of` words the call of the leg at that index.
fn contact_lines(contacts: [Contact], call_of: fn(Size) -> Text) -> Text {
  var text = ""
  for contact in contacts {
    verb = if contact.are_neighbors { "overlaps" } else { "crosses or touches" }
    text.add("  Leg {contact.leg + 1} ({call_of(contact.leg)}) {verb} leg {contact.other + 1}.\n")
  }

  text
}

fn call_text(leg: Leg, unit: Unit) -> Text {
  "{leg.bearing} {exact_text(leg.distance)} {unit.name}"
}

// Lists each leg as the deed gives it, with the adjusted corner where it ends.
fn corners(legs: [Leg], found: Parcel) -> Text {
  var rows: List<List<Text>> = [
    ["Leg", "Deed bearing", "Deed distance", "Corner north", "Corner east"],
  ]
  rows.push(["Start", "", ""] + point_cells(found.corners[0]))
  for index, leg in legs {
    rows.push(
      ["{index + 1}", "{leg.bearing}", length_text(leg.distance)]
        + point_cells(found.corners[index + 1])
    )
  }

  unicode.format_table(rows, [:left, :left, :right, :right, :right])
}

fn point_cells(point: Point) -> List<Text> {
  [length_text(Length.units(point.north)), length_text(Length.units(point.east))]
}

fn area(found: Parcel, unit: Unit) -> Text { "Area  {area_figures(found, unit)}\n" }

fn area_figures(found: Parcel, unit: Unit) -> Text {
  double_area = found.double_area()
  one: Length = 1
  two_square_units = Integer.from_int(2 * one.units * one.units)
  square_units = rounded_text(double_area, two_square_units)
  land_units = rounded_text(double_area, two_square_units.mul_int(unit.land_size))
  "{square_units} sq {unit.name} ({land_units} {unit.land_unit})"
}

fn exact_text(length: Length) -> Text { length.text().without_trailing_zeros() }

pub fn length_text(length: Length) -> Text { fine_text(to_fine(length)) }

fn fine_text(fine: i128) -> Text {
  rounded_text(Integer.from_i128(fine), Integer.from_i128(to_fine(1)))
}

// Writes a quotient to four decimal places.
fn rounded_text(numerator: Integer, denominator: Integer) -> Text {
  rounded =
    numerator.mul_int(10_000).div_rounded(denominator, :half_up) else panic("a unit isn't 0")
  digits = rounded.abs().decimal().pad_start(5, '0')
  sign = if rounded.negative { "-" } else { "" }
  "{sign}{digits[..digits.size - 4]}.{digits[digits.size - 4..]}"
}

expect length_text(-12.345_65) == "-12.3457"
expect length_text(0.999_95) == "1.0000"
expect length_text(-0.000_04) == "0.0000"
