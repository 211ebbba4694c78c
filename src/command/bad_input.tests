// Options and deeds that can't be read, which exit with 2.
import server/scenarios { CommandResult, run_command }
import ../deed
import ../main { tight_limits, usual_limits, with_tool }

fn input_error(message: Str) -> CommandResult {
  CommandResult { exit_code: 2, stderr: "traverse: {message}\n" }
}

test "both limits have to be given, and make sense" with scenarios {
  with_tool(() => {
    expect run_command("rectangle --max-share 1:2")
      == input_error("--max-gap is needed (see --help)")
    expect run_command("rectangle --max-gap 1") == input_error("--max-share is needed (see --help)")
    expect run_command("rectangle --max-gap -1 --max-share 1:2")
      == input_error("--max-gap: can't be negative (see --help)")
    expect run_command("rectangle --max-gap 1 --max-share 2")
      == input_error("--max-share must be a ratio such as 1:10000 (see --help)")
  })
}

test "input that can't be read is refused" with scenarios {
  with_tool(() => {
    expect run_command("x {tight_limits}") == input_error(`"x": no such file or folder`)
    expect run_command(tight_limits, input: "N 1\n\nN 91 E 1")
      == input_error("line 3: a bearing can't be more than 90 degrees")
    expect run_command(tight_limits, input: "") == input_error("a boundary needs at least 3 legs")
    scenarios.write_file("latin", [0x4e, 0xb0])
    expect run_command("latin {tight_limits}") == input_error("line 1: the deed isn't UTF-8 text")
  })
}

test "a lone CR can't hide a leg in a comment" with scenarios {
  message = "there's an unusual line break here, so save the deed with LF or CR LF line endings"
  with_tool(() => {
    expect run_command(usual_limits, input: "N 100\nE 100 # to a pin\rS 100\nW 100\n")
      == input_error("line 2: {message}")
  })
}

test "decimal degrees are refused" with scenarios {
  message = "degrees and minutes have to be whole, so write 45.5 degrees as 45 30"
  with_tool(() => {
    expect run_command(usual_limits, input: "# Lot 9\n\nN 100\nS 45.30 E 141\nW 100\n")
      == input_error("line 4: {message}")
  })
}

test "a bearing whose parts are run together is refused" with scenarios {
  written = "N 0030 E 100\nS 89 30 E 100\nS 0030 W 100\nN 89 30 W 100\n"
  message = "degrees, minutes and whole seconds each have at most two digits"
  with_tool(() => {
    expect run_command(usual_limits, input: written) == input_error("line 1: {message}")
  })
}

test "points after a bearing's letters aren't called a fraction" with scenarios {
  written = "N. 45 E. 100\nS 45 E 100\nS 45 W 100\nN 45 W 100\n"
  with_tool(() => {
    expect run_command(usual_limits, input: written)
      == input_error("line 1: expected a bearing and a distance, such as N 45 30 15 E 120.50")
  })
}

test "a description in meters isn't read in the default unit" with scenarios {
  written = """
    # Adjusted by the compass rule, in m, from north 0.0000, east 0.0000
    N 00°00'00" E 100.000
    N 90°00'00" E 100.000
    S 00°00'00" E 100.000
    N 90°00'00" W 100.000
    # Misclosure  0.0000 m (north 0.0000, east 0.0000)
    # Precision   closes exactly
    # Area  10000.0000 sq m (1.0000 ha)

    """
  with_tool(() => {
    expect run_command(usual_limits, input: written)
      == input_error("line 1: this description is in m, so it needs --unit m")
    expect run_command("{usual_limits} --unit m", input: written).exit_code == 0
  })
}

test "a description in feet isn't read in meters, wherever its heading stands" with scenarios {
  written = """
    # A square
    # Adjusted by the compass rule, in ft, from north 0.0000, east 0.0000
    N 00°00'00" E 100.00
    N 90°00'00" E 100.00
    S 00°00'00" E 100.00
    N 90°00'00" W 100.00
    # Misclosure  0.0000 ft (north 0.0000, east 0.0000)
    # Precision   closes exactly
    # Area  10000.0000 sq ft (0.2296 acres)

    """
  with_tool(() => {
    expect run_command("{usual_limits} --unit m --describe", input: written)
      == input_error("line 2: this description is in ft, so it needs --unit ft")
    expect run_command("{usual_limits} --unit ft", input: written).exit_code == 0
  })
}

test "a last leg that can't be read is refused, though a rough area wouldn't use it"
    with scenarios {
  written = "N 100\nE 100\nS 101\nto the beginning\n"
  with_tool(() => {
    expect run_command("{usual_limits} --rough-area", input: written)
      == input_error("line 4: {deed.Mistake.bad_distance.message()}")
  })
}
