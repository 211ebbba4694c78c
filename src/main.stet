// The command: reads a deed from a file or standard input, and prints the report or a description.
import cli
import io
import system
import ./adjustment { Outcome }
import ./closure
import ./compass
import ./deed
import ./description
import ./report
import ./traverse { Traverse }
import ./units { Unit }

// Adjusts a deed by the compass rule, and prints its corners and area.
// The deed has a leg on each line, such as N 45 30 15 E 120.50.
data Options {
  file: cli.FileOrDash?,               // the deed, which is otherwise read from standard input
  max_gap: closure.MaxGap,             // the largest gap to adjust, as a distance
  max_share: closure.Share,            // the largest gap to adjust, as a share of the perimeter
  north: compass.StartCoordinate = 0,  // the starting point's northing
  east: compass.StartCoordinate = 0,   // the starting point's easting
  unit: Unit = :ft,                    // the unit of every distance
  describe: Bool,                      // print the adjusted legs as a new deed, and no report
  rough_area: Bool,                    // give an unadjusted area if the gap is over a limit
}

Options is cli.Cli {
  file as "FILE", max_gap as "--max-gap DISTANCE", max_share as "--max-share 1:N", unit as "--unit"
}

table exit_code_for(outcome: Outcome) -> u8 {
  :adjusted(_)   => 0
  :over_limits   => 1
  :not_simple(_) => 3
}

const bad_input: u8 = 2
const output_lost: u8 = 4
const no_description: u8 = 5

type BadInput { message: Text }

fn read_deed(file: cli.FileOrDash?, unit: Unit) -> List<deed.Leg> {
  bytes = io.reader_or_stdin(file?.path()).read_all() catch e { fail BadInput { message: "{e}" } }
  deed.read_legs(bytes, unit) catch line {
    fail BadInput { message: "line {line.number}: {line.mistake.message()}" }
  }
}

fn report_error(exit_code: u8, message: Str) -> u8 {
  io.report(exit_code, "traverse: {system.unquoted_line(message)}")
}

fn main() -> u8 {
  // Only a deed that has been accepted is described, and by the same limits and start.
  claim before description.describe(read, boundary, used_limits, used_start, _) {
    Traverse(read) returns followed
      and adjustment.adjust(followed, used_limits, used_start) returned :adjusted(boundary)
  }

  // So a deed that's over its limits isn't described, and it never passes, whatever the options.
  // This leaves out `describe`, whose trial roundings may be over the limits too.
  claim if description.describe never called and adjustment.adjust returned :over_limits {
    result == 1 or result == output_lost
  }

  // A report only gets the outcome and the rough boundary that were decided for its own legs.
  claim before report.write(read, followed, used_limits, decided, boundary, _) {
    (Traverse(read) returns own and own == followed)
      and adjustment.adjust(followed, used_limits, _) returned decided
      and adjustment.rough_boundary_for(followed, decided, _) returned boundary
  }

  // Whatever is printed is in the unit that the deed was read in.
  claim before report.write(read, _, _, _, _, unit) { read_deed(_, unit) returned read }
  claim before description.describe(read, _, _, _, unit) { read_deed(_, unit) returned read }

  options = cli.read<Options>("traverse") catch e { return cli.report(e) }
  legs = read_deed(options.file, options.unit) catch e { return report_error(bad_input, e.message) }
  measured = Traverse(legs) catch e { return report_error(bad_input, e.message) }

  limits = closure.Limits { max_gap: options.max_gap, max_share: options.max_share }
  start = compass.Start { north: options.north, east: options.east }
  outcome = adjustment.adjust(measured, limits, start)
  if options.describe and outcome is :adjusted(found) {
    text = description.describe(legs, found, limits, start, options.unit)
      else return report_error(no_description, "no rounded calls meet the limits and stay simple")

    // Unlike with_stdout, this fails on a closed pipe, so that gets the same exit code.
    io.write_stdout(text) catch e {
      return report_error(output_lost, "the description is incomplete: {e}")
    }

    return 0
  }

  rough_boundary = adjustment.rough_boundary_for(measured, outcome, options.rough_area)
  text = report.write(legs, measured, limits, outcome, rough_boundary, options.unit)
  io.with_stdout(add => add(text)) catch e {
    return report_error(output_lost, "the report is incomplete: {e}")
  }

  exit_code_for(outcome)
}
