// The command: reads a deed from a file or standard input, and prints the report.
import cli
import io
import system
import ./deed
import ./traverse { Traverse }

// Reads a deed with a leg on each line, such as N 45 30 15 E 120.50.
data Options {
  file: cli.FileOrDash?,  // the deed, which is otherwise read from standard input
}

Options is cli.Cli { file as "FILE" }

const bad_input: u8 = 2
const output_lost: u8 = 4

type BadInput { message: Text }

fn read_deed(file: cli.FileOrDash?) -> List<deed.Leg> {
  bytes = io.reader_or_stdin(file?.path()).read_all() catch e { fail BadInput { message: "{e}" } }
  text = bytes.utf8() else fail BadInput { message: "the deed isn't UTF-8 text" }
  deed.read_legs(text) catch line {
    fail BadInput { message: "line {line.number}: {line.mistake.message}" }
  }
}

fn report_error(exit_code: u8, message: Str) -> u8 {
  io.report(exit_code, "traverse: {system.unquoted_line(message)}")
}

fn main() -> u8 {
  options = cli.read<Options>("traverse") catch e { return cli.report(e) }
  legs = read_deed(options.file) catch e { return report_error(bad_input, e.message) }
  measured = Traverse(legs) catch e { return report_error(bad_input, e.message) }
  io.with_stdout(add => add("Legs  {legs.size}\nPerimeter  {measured.perimeter}\n")) catch e {
    return report_error(output_lost, "the report is incomplete: {e}")
  }

  0
}
