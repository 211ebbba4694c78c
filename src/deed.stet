// Reads a deed, which has a leg on each line, such as `N 45°30'15" E 120.50`.
import scan
import unicode
import ./bearing { Angle, Bearing, Meridian, Seconds, Side }
import ./lengths { Distance, Length }
import ./units { Unit }

// `comment` is the rest of the leg's line from its first `#`, or is empty if there's none.
pub data Leg { bearing: Bearing, distance: Distance, comment: Text = "" }

pub type Mistake =
  | not_utf8
  | stray_break
  | bad_bearing
  | fraction
  | over_sixty
  | over_ninety
  | bad_seconds
  | too_many_digits
  | bad_distance
  | other_unit(Unit)  // the unit that a heading names

pub fn Mistake.message(self) -> Text {
  match self {
    :not_utf8 => "the deed isn't UTF-8 text"
    :stray_break =>
      "there's an unusual line break here, so save the deed with LF or CR LF line endings"
    :bad_bearing => "expected a bearing and a distance, such as N 45 30 15 E 120.50"
    :fraction => "degrees and minutes have to be whole, so write 45.5 degrees as 45 30"
    :over_sixty => "minutes and seconds have to be less than 60"
    :over_ninety => "a bearing can't be more than 90 degrees"
    :bad_seconds => "seconds have to be a number with at most 9 decimal places"
    :too_many_digits => "degrees, minutes and whole seconds each have at most two digits"
    :bad_distance => "the line has to end with a distance above 0 and up to 1000000000, with at most 9 decimal places"
    :other_unit(unit) => "this description is in {unit.name}, so it needs --unit {unit.name}"
  }
}

pub data BadLine { number: Int, mistake: Mistake }

const digits_and_point = ascii_set("0123456789.")

// Each part of an angle has its own marks, so that 45°15" can't be read as 15 minutes.
const degree_marks: List<Text> = ["°", "º", "-"]
const minute_marks: List<Text> = ["'", "′", "’", "-"]
const second_marks: List<Text> = ["\"", "\u{2033}", "”", "''"]

// Some editors start a new line at these, so what follows one may be a leg, even after a `#`.
const unusual_breaks: List<Text> = ["\r", "\u{b}", "\u{c}", "\u{85}", "\u{2028}", "\u{2029}"]

pub spec fn lines_of(deed: [u8]) -> List<List<u8>> {
  if deed.starts_with("\u{feff}") { deed[3..].line_list() } else { deed.line_list() }
}

// Returns whether a line has anything but blanks before its first `#`.
pub spec fn has_content(line: [u8]) -> Bool {
  not every code in utf8_chars(line.cut('#').0) { is_blank_char(code) }
}

// Returns whether `legs` is what the lines with content say, one for one and in order.
pub spec fn are_read_from(legs: [Leg], lines: [List<u8>], unit: Unit) -> Bool {
  written = lines.filter(line => has_content(line))
  legs.size == written.size and every at, leg in legs {
    read_line(written[at], unit) returns some(read) and read == leg
  }
}

// Returns whether a line is the heading of a description in the other unit. The words are from
// "Reading a deed" in NOTES.md, and are written out so that a change to the heading can't change
// what's claimed.
pub spec fn names_other_unit(line: [u8], unit: Unit) -> Bool {
  match unit {
    :ft => line.starts_with("# Adjusted by the compass rule, in m,")
    :m => line.starts_with("# Adjusted by the compass rule, in ft,")
  }
}

pub fn read_legs(deed: [u8], unit: Unit) -> List<Leg> {
  spec lines = lines_of(deed)
  claim if succeeds { are_read_from(result, lines, unit) }
  claim if succeeds {
    every line in lines { read_line(line, unit) succeeds }
  }

  // A description with its heading is never read in another unit.
  claim if succeeds {
    every line in lines { not names_other_unit(line, unit) }
  }

  claim if fails BadLine { number: bad, mistake: reason } {
    1 <= bad <= lines.size
      and (read_line(lines[bad - 1], unit) fails found and found == reason)
      and every line in lines[..bad - 1] { read_line(line, unit) succeeds }
  }

  var legs = List<Leg>()
  for index, line in without_byte_order_mark(deed).lines() {
    invariant are_read_from(legs, lines[..index], unit)

    found = read_line(line, unit) catch mistake { fail BadLine { number: index + 1, mistake } }
    if found is some(leg) { legs.push(leg) }
  }

  legs
}

fn without_byte_order_mark(deed: [u8]) -> [u8] { deed.strip_prefix("\u{feff}") else deed }

// Returns none for a line that's blank, or only a comment.
fn read_line(bytes: [u8], unit: Unit) -> Leg? {
  claim if succeeds { (result is not none) == has_content(bytes) }
  claim if names_other_unit(bytes, unit) { fails }

  line = bytes.utf8() else fail Mistake.not_utf8
  if unusual_breaks.any(mark => unicode.trim(line).contains(mark)) { fail Mistake.stray_break }
  check_heading(line, unit)

  (before_comment, _) = line.cut('#')
  if before_comment.is_blank() { return none }
  Leg { ..read_leg(before_comment), comment: unicode.trim(line[before_comment.size..]) }
}

// Fails if the line is the heading of a description in another unit.
fn check_heading(line: Str, unit: Unit) {
  for other in Unit.all {
    if other != unit and line.starts_with(other.heading) { fail Mistake.other_unit(other) }
  }
}

fn read_leg(line: Str) -> Leg {
  words = line.upper_ascii().replace("\t", " ")
  (direction, some(number)) = words.trim().cut_last(' ') else fail Mistake.bad_bearing
  distance = read_distance(number) else fail Mistake.bad_distance
  Leg { bearing: read_bearing(direction.trim()), distance }
}

fn read_distance(text: Str) -> Distance? {
  // Length.read would also accept a sign or an exponent.
  if not text.bytes.all(byte => digits_and_point.has(byte)) { return none }
  Distance.of(try Length.read(text))
}

table due_bearing(text: Str) -> Bearing? {
  "N" or "NORTH" => Bearing { meridian: :north, angle: 0, side: :east }
  "S" or "SOUTH" => Bearing { meridian: :south, angle: 0, side: :east }
  "E" or "EAST"  => Bearing { meridian: :north, angle: bearing.right_angle, side: :east }
  "W" or "WEST"  => Bearing { meridian: :north, angle: bearing.right_angle, side: :west }
  else           => none
}

// A bearing's parts as they're written, before any is checked. A part that isn't there is none.
data WrittenBearing {
  meridian: Meridian?,
  degrees: Str?,
  minutes: Str?,
  seconds: Str?,
  side: Side?,
}

// Every rule for a bearing is here. If it breaks several, the first is the one that's named.
fn read_bearing(text: Str) -> Bearing {
  if due_bearing(text) is some(due) { return due }

  written = split_bearing(text)
  meridian = written.meridian else fail Mistake.bad_bearing
  degrees_text = written.degrees else fail Mistake.bad_bearing
  minutes_text = written.minutes else "0"
  seconds_text = written.seconds else "0"

  // Many calculators write 45°30' as 45.30, so there's no safe way to read a fraction here.
  if has_fraction(degrees_text) or has_fraction(minutes_text) { fail Mistake.fraction }

  // Any other point is more likely to be from `N.`.
  if degrees_text.has('.') or minutes_text.has('.') { fail Mistake.bad_bearing }

  // Only digits are left, so these two fail only if the number is huge.
  degrees = degrees_text.to_int() else fail Mistake.over_ninety
  minutes = minutes_text.to_int() else fail Mistake.over_sixty

  seconds = Seconds.read(seconds_text) else fail Mistake.bad_seconds
  if minutes >= 60 or seconds >= 60 { fail Mistake.over_sixty }
  if degrees > 90 { fail Mistake.over_ninety }
  angle = Angle.of(Seconds(degrees * 3600 + minutes * 60) + seconds) else fail Mistake.over_ninety
  side = written.side else fail Mistake.bad_bearing

  // 0030 may be 0°30' run together.
  (whole_seconds_text, _) = seconds_text.cut('.')
  if degrees_text.size > 2 or minutes_text.size > 2 or whole_seconds_text.size > 2 {
    fail Mistake.too_many_digits
  }

  Bearing { meridian, angle, side }
}

// Returns whether a point follows a digit. `number` has only digits and points, so without its
// leading points it begins with a digit, and any point that's left comes after that.
fn has_fraction(number: Str) -> Bool { number.trim_start_chars(".").has('.') }

fn split_bearing(text: Str) -> WrittenBearing {
  var scanner = scan.new(text)
  meridian = eat_meridian(edit scanner)
  degrees = eat_number(edit scanner, degree_marks)
  minutes = eat_number(edit scanner, minute_marks)
  seconds = eat_number(edit scanner, second_marks)
  WrittenBearing { meridian, degrees, minutes, seconds, side: side_named(scanner.rest) }
}

fn eat_meridian(edit scanner: scan.Scanner) -> Meridian? {
  if eat_any(edit scanner, ["NORTH", "N"]) { return :north }
  if eat_any(edit scanner, ["SOUTH", "S"]) { return :south }
  none
}

table side_named(text: Str) -> Side? {
  "E" or "EAST" => :east
  "W" or "WEST" => :west
  else          => none
}

// Consumes a number if there is one, along with its mark and the spaces around them.
fn eat_number(edit scanner: scan.Scanner, marks: [Text]) -> Str? {
  number = scanner.eat_word(digits_and_point)
  if number.is_empty() { return none }
  _ = eat_any(edit scanner, marks)
  _ = scanner.skip_to_token()
  number
}

fn eat_any(edit scanner: scan.Scanner, choices: [Text]) -> Bool {
  for choice in choices {
    if scanner.eat_token(choice) { return true }
  }

  false
}
