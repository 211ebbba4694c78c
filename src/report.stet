// Words the result. This is the only place where the report's figures are rounded for display.
import big { Integer }
import unicode
import ./adjustment { Outcome }
import ./closure { Limits }
import ./deed { Leg }
import ./geometry { Point }
import ./lengths { Length, to_fine }
import ./parcel { Contact, Parcel }
import ./rough
import ./traverse { Traverse }
import ./units { Unit }

pub fn write(
  legs: [Leg],
  traverse: Traverse,
  limits: Limits,
  outcome: Outcome,
  unit: Unit,
  wants_rough_area: Bool = false,
) -> Text {
  claim if outcome is not :adjusted(_) { area never called }
  claim if outcome is not :adjusted(_) { corners never called }

  // The only other area is the rough one, for a deed that's over a limit, and only if it's wanted.
  claim before area_figures(measured, _) {
    outcome == :adjusted(measured)
      or (outcome is :over_limits
        and wants_rough_area
        and rough.boundary(traverse) == :simple(measured))
  }

  verdict = match outcome {
    :over_limits if wants_rough_area => with_rough_area(legs, traverse, limits, unit)
    :over_limits => over_limits(traverse, limits, unit)
    :not_simple(contacts) => not_simple(legs, contacts, unit)
    :adjusted(found) =>
      "Adjusted by the compass rule.\n\n{corners(legs, found)}\n{area(found, unit)}"
  }

  "{summary(traverse, limits, unit)}\n{verdict}"
}

// Returns just the Misclosure, Precision and Area lines of an accepted deed's report.
pub fn closure_and_area(traverse: Traverse, found: Parcel, unit: Unit) -> Text {
  unicode.format_table(closure_rows(traverse, unit), []) + area(found, unit)
}

fn summary(traverse: Traverse, limits: Limits, unit: Unit) -> Text {
  var rows: List<List<Text>> = [
    ["Legs", "{traverse.steps.size}"],
    ["Perimeter", "{length_text(traverse.perimeter)} {unit.name}"],
  ]
  rows.append(closure_rows(traverse, unit))
  rows.push(["Limits", "{exact_text(limits.max_gap)} {unit.name} and {limits.max_share}"])
  unicode.format_table(rows, [])
}

fn closure_rows(traverse: Traverse, unit: Unit) -> List<List<Text>> {
  gap = closure.shown_gap(traverse)
  direction = "north {fine_text(gap.north)}, east {fine_text(gap.east)}"
  precision = if closure.precision(traverse) is some(parts) {
    "1:{parts}"
  } else {
    "closes exactly"
  }

  [["Misclosure", "{fine_text(gap.length)} {unit.name} ({direction})"], ["Precision", precision]]
}

fn over_limits(
  traverse: Traverse,
  limits: Limits,
  unit: Unit,
  withheld: Str = "corners or area",
) -> Text {
  var text = "Not adjusted: the misclosure is too large, so there are no {withheld}.\n"
  if not closure.meets_distance(traverse, limits.max_gap) {
    gap = closure.rounded_up_gap(traverse)
    text.add(
      "  The gap of {exact_text(gap)} {unit.name} is over the limit of {exact_text(limits.max_gap)} {unit.name}.\n"
    )
  }

  if not closure.meets_share(traverse, limits.max_share) {
    text.add("  The gap is more than {limits.max_share} of the perimeter.\n")
  }

  text
}

fn with_rough_area(legs: [Leg], traverse: Traverse, limits: Limits, unit: Unit) -> Text {
  closing = "with leg {legs.size} run to the start"
  match rough.boundary(traverse) {
    :simple(found) => {
      refusal = over_limits(traverse, limits, unit, withheld: "corners")
      "{refusal}\nRough area  {area_figures(found, unit)}, unadjusted, {closing}\n"
    }
    :not_simple(contacts) => {
      var text = over_limits(traverse, limits, unit)
      text.add("\nNo rough area: {closing}, the unadjusted boundary would cross or touch itself.\n")
      for contact in contacts {
        is_last = contact.leg == legs.size - 1
        call = if is_last { "run to the start" } else { call_text(legs[contact.leg], unit) }
        text.add(contact_line(contact, call))
      }

      text
    }
  }
}

fn not_simple(legs: [Leg], contacts: [Contact], unit: Unit) -> Text {
  var text = "Adjustment rejected: the boundary would cross or touch itself, so there are no corners or area.\n"
  for contact in contacts {
    text.add(contact_line(contact, call_text(legs[contact.leg], unit)))
  }

  text
}

fn contact_line(contact: Contact, call: Str) -> Text {
  verb = if contact.are_neighbors { "overlaps" } else { "crosses or touches" }
  "  Leg {contact.leg + 1} ({call}) {verb} leg {contact.other + 1}.\n"
}

fn call_text(leg: Leg, unit: Unit) -> Text {
  "{leg.bearing} {exact_text(leg.distance)} {unit.name}"
}

// Lists each leg as the deed gives it, with the adjusted corner where it ends.
fn corners(legs: [Leg], found: Parcel) -> Text {
  var rows: List<List<Text>> = [
    ["Leg", "Deed bearing", "Deed distance", "Corner north", "Corner east"],
  ]
  rows.push(["Start", "", ""] + point_cells(found.corners[0]))
  for index, leg in legs {
    rows.push(
      ["{index + 1}", "{leg.bearing}", length_text(leg.distance)]
        + point_cells(found.corners[index + 1])
    )
  }

  unicode.format_table(rows, [:left, :left, :right, :right, :right])
}

fn point_cells(point: Point) -> List<Text> {
  [length_text(Length.units(point.north)), length_text(Length.units(point.east))]
}

fn area(found: Parcel, unit: Unit) -> Text { "Area  {area_figures(found, unit)}\n" }

fn area_figures(found: Parcel, unit: Unit) -> Text {
  double_area = found.double_area()
  one: Length = 1
  two_square_units = Integer.from_int(2 * one.units * one.units)
  square_units = rounded_text(double_area, two_square_units)
  land_units = rounded_text(double_area, two_square_units.mul_int(unit.land_size))
  "{square_units} sq {unit.name} ({land_units} {unit.land_unit})"
}

fn exact_text(length: Length) -> Text { length.text().without_trailing_zeros() }

pub fn length_text(length: Length) -> Text { fine_text(to_fine(length)) }

fn fine_text(fine: i128) -> Text {
  rounded_text(Integer.from_i128(fine), Integer.from_i128(to_fine(1)))
}

// Writes a quotient to four decimal places.
fn rounded_text(numerator: Integer, denominator: Integer) -> Text {
  rounded =
    numerator.mul_int(10_000).div_rounded(denominator, :half_up) else panic("a unit isn't 0")
  digits = rounded.abs().decimal().pad_start(5, '0')
  sign = if rounded.negative { "-" } else { "" }
  "{sign}{digits[..digits.size - 4]}.{digits[digits.size - 4..]}"
}

expect length_text(-12.345_65) == "-12.3457"
expect length_text(0.999_95) == "1.0000"
expect length_text(-0.000_04) == "0.0000"
