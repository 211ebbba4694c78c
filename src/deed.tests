test "each notation gives the same leg" {
  line = each(
    "N 45 30 15 E 120.5",
    `N45°30'15"E 120.50`,
    "n 45-30-15 e\t120.500",
    "  North 45° 30′ 15\u{2033} East  120.5  # to an iron pin",
    "N 45º30’15'' E 120.5",
  )
  expected = Leg {
    bearing: Bearing { meridian: :north, angle: 163_815, side: :east },
    distance: 120.5,
  }

  comment = if line.has('#') { "# to an iron pin" } else { "" }
  expect read_legs(line, :ft) == [Leg { ..expected, comment }]
}

test "a leg keeps its comment from the first #, without trailing white space" {
  comment = each("#", "# to an iron pin", "#to a  stone, #4", "##\tN 5", "# à la borne")
  space = each("", " \t", "\r", "\u{c}", "\u{a0}", "\u{3000} \u{2028}")
  legs = read_legs("# Lot 7\nN 1 \t{comment}{space}\r\n# thence\nE 2", :ft)
  expect legs.map(leg => leg.comment) == [comment, ""]
}

test "minutes and seconds are optional, and so is the angle of a due bearing" {
  expect read_leg("S 45 W 1") == read_leg("S 45 00 00 W 1")
  expect read_leg("S 45 30 W 1") == read_leg("S 45 30 00 W 1")
  expect read_leg("N 1") == read_leg("N 0 E 1")
  expect read_leg("south 1") == read_leg("S 0 E 1")
  expect read_leg("East 1") == read_leg("N 90 E 1")
  expect read_leg("W 1") == read_leg("N 90 W 1")
}

test "a leg reads back as it's printed" (leg: Leg) {
  expect read_legs("{leg.bearing} {leg.distance}", :ft) == [Leg { ..leg, comment: "" }]
}

test "a mistyped bearing is refused" {
  line = each(
    "N",
    "45 E 1",
    "N E 1",
    "N 45 1",
    "E 45 N 1",
    "N -45 E 1",
    "N 1 2 3 4 E 1",
    `N 45°15" E 1`,
    "N 45' E 1",
    "N 45 E 1 2",
    "curve 50 10",
  )
  expect read_leg(line) fails :bad_bearing
}

test "an angle that's out of range or ambiguous is refused" {
  expect read_leg(each("N 45.30 E 1", "N 45 30.5 E 1")) fails :fraction
  expect read_leg(
    each("N 45 60 E 1", "N 45 0 60 E 1", "N 0 99999999999999999999 E 1")
  ) fails :over_sixty
  expect read_leg(
    each("N 91 E 1", "N 90 0 0.1 E 1", "N 99999999999999999999 E 1")
  ) fails :over_ninety
  expect read_leg(each("N 1 2 3.4.5 E 1", "N 1 2 0.0000000001 E 1")) fails :bad_seconds
}

test "a mistyped distance is refused" {
  distance = each("", "0", "-5", "1e3", "1,200", "5 ft", "nan", ".", "0.0000000001", "1000000000.1")
  expect read_leg("N 45 E {distance}") fails :bad_distance
}

test "comments and blank lines are skipped, but count toward a line's number" {
  expect read_legs("\u{feff}# Lot 7\r\n\r\nN 1\r\n \nE 2", :ft).size == 2
  expect read_legs("# Lot 7\n\nN 1\nE two\n", :ft) fails BadLine {
    number: 4,
    mistake: :bad_distance,
  }
}

test "an unusual line break can't hide a leg in a comment, or join two lines" {
  line_break = each("\r", "\u{b}", "\u{c}", "\u{85}", "\u{2028}", "\u{2029}")
  line = each("E 2 # a pin|S 3", "# a pin|S 3", "N 45|30 E 2", "E 2|S 3").replace("|", line_break)
  expect read_legs("N 1\n{line}\nW 4", :ft) fails BadLine { number: 2, mistake: :stray_break }
}

test "a page break or a spare CR at either end of a line is harmless" {
  expect read_legs("N 1\r\r\n\u{c}\n\u{c}E 2 # a pin\u{2028}\nS 3\r", :ft)
    == read_legs("N 1\nE 2 # a pin\nS 3", :ft)
}

test "a heading is refused in the other unit on any line, and skipped in its own" (
  before: List<Line>,
  after: List<Line>,
  layout: Layout,
) {
  (own, other) = each((Unit.ft, Unit.m), (Unit.m, Unit.ft))
  mistake = Mistake.other_unit(own)
  heading = "# Adjusted by the compass rule, in {own.name},{each("", " from the old oak")}"
  text = laid_out(before.map(text_of) + [heading] + after.map(text_of), layout)
  expect read_legs(text, own) succeeds
  expect read_legs(text, other) fails bad and bad == BadLine { number: before.size + 1, mistake }
}

test "a comment that only resembles a heading isn't checked" {
  line = each(
    " # Adjusted by the compass rule, in m,",
    "N 1 # Adjusted by the compass rule, in m,",
    "# adjusted by the compass rule, in m,",
    "# Adjusted by the compass rule, in m",
    "# Adjusted by the compass rule, in meters,",
  )
  expect read_legs(line, :ft) succeeds
}

test "a degree sign in Latin-1 is refused by its line, unless an earlier line is bad" {
  latin = concat(["N 45", [0xb0], " E 2\n"])
  expect read_legs(concat(["N 1\n\n", latin]), :ft) fails BadLine { number: 3, mistake: :not_utf8 }
  expect read_legs(concat(["N 0\n\n", latin]), :ft) fails BadLine {
    number: 1,
    mistake: :bad_distance,
  }
}

table Notation | comment: Str {
  spaces       | ""
  dashes       | ""
  marks        | "#"
  typeset      | "# N 1"
}

// This doesn't use the way that a Bearing prints itself.
fn written(leg: Leg, notation: Notation) -> Text {
  billionths = leg.bearing.angle.units
  whole = billionths / 1_000_000_000
  (degrees, minutes) = (whole / 3600, whole / 60 % 60)
  seconds = "{whole % 60}.{(billionths % 1_000_000_000).zero_pad(9)}"
  meridian = if leg.bearing.meridian is :north { "North" } else { "South" }
  side = if leg.bearing.side is :east { "East" } else { "West" }
  match notation {
    :spaces => "{meridian[..1]} {degrees} {minutes} {seconds} {side[..1]} {leg.distance}"
    :dashes =>
      "{meridian[..1]}\t{degrees}-{minutes}-{seconds}\t{side[..1]}\t{leg.distance}\t".lower_ascii()
    :marks => "{meridian[..1]}{degrees}°{minutes}'{seconds}\"{side[..1]} {leg.distance}#"
    :typeset => "  {meridian} {degrees}° {minutes}′ {seconds}\u{2033} {side}  {leg.distance}  # N 1"
  }
}

type Line = leg(Leg, Notation) | commented_out(Leg) | empty | spaces

table Typo            | text: Str        | mistake: Mistake {
  one_word            | "thence"         | :bad_bearing
  no_side             | "N 45 10 # E"    | :bad_bearing
  two_legs            | "N 10 E 10 S 10" | :bad_bearing
  distance_in_comment | "N 45 E # 10"    | :bad_distance
  decimal_degrees     | "N 45.30 E 10"   | :fraction
  joined              | "# a pin\rN 10"  | :stray_break
}

fn text_of(line: Line) -> Text {
  match line {
    :leg(leg, notation) => written(leg, notation)
    :commented_out(leg) => " # {written(leg, :marks)}"
    :empty => ""
    :spaces => " \t\u{a0}"
  }
}

data Layout { has_order_mark: Bool, has_cr: Bool, ends_last_line: Bool }

fn laid_out(lines: [Text], layout: Layout) -> Text {
  start = if layout.has_order_mark { "\u{feff}" } else { "" }
  ending = if layout.has_cr { "\r\n" } else { "\n" }
  "{start}{lines.join(ending)}{if layout.ends_last_line { ending } else { "" }}"
}

test "every leg that's written is read once, in order" (lines: List<Line>, layout: Layout) {
  legs = lines.filter_map(line => {
    :leg(leg, notation) = line else return none
    some(Leg { ..leg, comment: notation.comment })
  })

  expect read_legs(laid_out(lines.map(text_of), layout), :ft) == legs
}

test "the first bad line is refused by its own number" (
  before: List<Line>,
  typo: Typo,
  after: List<Line>,
  last: Typo?,
  layout: Layout,
) {
  var lines = before.map(text_of)
  lines.push(typo.text)
  lines.append(after.map(text_of))
  if last is some(later) { lines.push(later.text) }
  expect read_legs(laid_out(lines, layout), :ft) fails bad
    and bad == BadLine { number: before.size + 1, mistake: typo.mistake }
}

// A number, and the mark that follows it.
data Part { number: Seconds, mark: Text }

fn model_angle(parts: [Part]) -> Seconds? {
  own_marks = [["", "°", "-"], ["", "'", "-"], ["", "\"", "''"]]
  var total: Seconds = 0
  for place, part in parts {
    if not own_marks[place].has(part.mark) { return none }
    if place < 2 and part.number.units % 1_000_000_000 != 0 { return none }
    if place > 0 and part.number >= 60 { return none }
    total += part.number * [3600, 60, 1][place]
  }

  if total > 90 * 3600 { none } else { total }
}

test "every angle of up to three marked parts is read as a model reads it, or refused" {
  numbers: List<Seconds> = [0, 0.5, 59, 60, 89, 90, 91]
  parts =
    numbers.flat_map(number => ["", "°", "'", "\"", "''", "-"].map(mark => Part { number, mark }))
  var angles = List<List<Part>>()
  for first in parts {
    angles.push([first])
    for second in parts {
      angles.push([first, second])
      for third in parts { angles.push([first, second, third]) }
    }
  }

  for angle in angles {
    text = angle.map(part => "{part.number.text().without_trailing_zeros()}{part.mark}").join(" ")
    read: Seconds? = some(read_leg("N {text} E 1").bearing.angle) catch _ { none }
    expect (text, read) == (text, model_angle(angle))
  }
}

type Reading = leg(Leg) | refused(BadLine)

fn read_as_second_line(line: Str) -> Reading {
  legs = read_legs("# Lot 7\n{line}", :ft) catch bad { return :refused(bad) }
  :leg(legs[0])
}

test "zeros in front of a part change nothing, except that over two digits are never read" {
  form = each(
    "N _ E",
    "N_°30'E",
    "N 45 _ E",
    "S 1-_-3 W",
    "N 45 30 _ E",
    `N 1°2'_.000125" E`,
    "N _ X",
    "N _ 60 E",
    "N 90 _ 1 E",
    "N _.5 E",
    "N _ 2 3.4.5 E",
  )
  for number in 0..=130 {
    plain = read_as_second_line("{form.replace("_", "{number}")} 00100")
    for width in [1, 2, 3, 4, 6, 30] {
      digits = number.zero_pad(width)
      padded = read_as_second_line("{form.replace("_", digits)} 00100")
      if digits.size > 2 { expect padded is :refused(BadLine { number: 2, .. }) }
      if digits.size > 2 and plain is :leg(_) {
        expect padded is :refused(bad) and bad.mistake.message().contains("at most two digits")
      } else {
        expect padded == plain
      }
    }
  }
}

test "a point in the degrees or minutes is only called a fraction if it follows a digit" {
  words = ["4", "45", ".", "..", ".4", "..45", "4.", "45..", "4.5", ".4.", ".4.5", "0030.5"]
  (opening, mark) = (each("N", "N ", "South"), each(" ", "°", "-"))
  ending = each(" E", "' 15.5 W", " E.")
  for degrees in words {
    for minutes in words {
      angle = "{degrees}{mark}{minutes}"
      if not angle.has('.') { continue }

      is_fraction = "0123456789".char_list().any(digit => angle.contains("{digit}."))
      mistake: Mistake = if is_fraction { :fraction } else { :bad_bearing }
      line = "{opening}{angle}{ending} 100"
      expect (line, read_as_second_line(line))
        == (line, Reading.refused(BadLine { number: 2, mistake }))
    }
  }
}
