// These tests run the real main on a simulated machine.
import server/scenarios { CommandResult, run_command, start_command }

const lot = """
  # Lot 7
  N 300.03
  N 90 E 199.96
  S 00°00'00" W 299.97
  West 200.04
  """

const limits = "--max-gap 0.1 --max-share 1:10000"

fn with_tool(scene: fn()) {
  scenarios.run(main, autostart: false, files: [("lot", lot)], scene)
}

fn input_error(message: Str) -> CommandResult {
  CommandResult { exit_code: 2, stderr: "traverse: {message}\n" }
}

test "a deed within its limits gets corners and an area" with scenarios {
  expected = """
    Legs        4
    Perimeter   1000.0000 ft
    Misclosure  0.1000 ft (north 0.0600, east -0.0800)
    Precision   1:10000
    Limits      0.1 ft and 1:10000

    Adjusted by the compass rule.

    Leg    Deed bearing   Deed distance  Corner north  Corner east
    Start                                   5000.0000   -1000.5000
    1      N 00°00'00" E       300.0300     5300.0120   -1000.4760
    2      N 90°00'00" E       199.9600     5300.0000    -800.5000
    3      S 00°00'00" W       299.9700     5000.0120    -800.4760
    4      N 90°00'00" W       200.0400     5000.0000   -1000.5000

    Area  59999.9987 sq ft (1.3774 acres)

    """
  with_tool(() => {
    expect run_command("lot {limits} --north 5000 --east -1000.5")
      == CommandResult { stdout: expected }
  })
}

test "a deed over its limits gets only its misclosure" with scenarios {
  expected = """
    Legs        4
    Perimeter   1000.0000 m
    Misclosure  0.1000 m (north 0.0600, east -0.0800)
    Precision   1:10000
    Limits      0.099999 m and 1:10001

    Not adjusted: the misclosure is too large, so there are no corners or area.
      The gap of 0.1 m is over the limit of 0.099999 m.
      The gap is more than 1:10001 of the perimeter.

    """
  with_tool(() => {
    expect run_command("lot --max-gap 0.099999 --max-share 1:10001 --unit m")
      == CommandResult { exit_code: 1, stdout: expected }
  })
}

test "only the limit that's missed is named" with scenarios {
  with_tool(() => {
    expect run_command(
      "{limits}",
      input: "N 3000.1; E 200.000000001; S 3000; W 200".replace(";", "\n"),
    ).stdout.ends_with("area.\n  The gap of 0.100000001 ft is over the limit of 0.1 ft.\n")
    expect run_command("lot --max-gap 1 --max-share 1:20000").stdout
      .ends_with("area.\n  The gap is more than 1:20000 of the perimeter.\n")
  })
}

test "a boundary that isn't simple gets its offending legs, and no area" with scenarios {
  expected = """
    Legs        5
    Perimeter   360.0000 ft
    Misclosure  0.0000 ft (north 0.0000, east 0.0000)
    Precision   closes exactly
    Limits      0.1 ft and 1:10000

    Adjustment rejected: the boundary would cross or touch itself, so there are no corners or area.
      Leg 1 (N 00°00'00" E 130 ft) overlaps leg 2.
      Leg 2 (S 00°00'00" E 30 ft) overlaps leg 1.
      Leg 3 (N 90°00'00" E 50 ft) crosses or touches leg 1.

    """
  with_tool(() => {
    expect run_command(limits, input: "N 130\nS 30\nE 50\nS 100\nW 50")
      == CommandResult { exit_code: 3, stdout: expected }
  })
}

test "an area in meters is also given in hectares" with scenarios {
  with_tool(() => {
    expect run_command("lot {limits} --unit m").stdout
      .ends_with("Area  59999.9987 sq m (6.0000 ha)\n")
  })
}

test "a deed comes from a file or standard input" with scenarios {
  with_tool(() => {
    expect run_command(limits, input: lot) == run_command("lot {limits}")
    expect run_command("- {limits}", input: lot) == run_command("lot {limits}")
  })
}

test "input that can't be read is refused" with scenarios {
  with_tool(() => {
    expect run_command("x {limits}") == input_error(`"x": no such file or folder`)
    expect run_command(limits, input: "N 1\n\nN 91 E 1")
      == input_error("line 3: a bearing can't be more than 90 degrees")
    expect run_command(limits, input: "") == input_error("a boundary needs at least 3 legs")
    scenarios.write_file("latin", [0x4e, 0xb0])
    expect run_command("latin {limits}") == input_error("line 1: the deed isn't UTF-8 text")
  })
}

test "both limits have to be given, and make sense" with scenarios {
  with_tool(() => {
    expect run_command("lot --max-share 1:2") == input_error("--max-gap is needed (see --help)")
    expect run_command("lot --max-gap 1") == input_error("--max-share is needed (see --help)")
    expect run_command("lot --max-gap -1 --max-share 1:2")
      == input_error("--max-gap: can't be negative (see --help)")
    expect run_command("lot --max-gap 1 --max-share 2")
      == input_error("--max-share must be a ratio such as 1:10000 (see --help)")
  })
}

test "a reader that goes away ends the tool with 141" with scenarios {
  with_tool(() => {
    process = start_command("lot {limits}")
    process.close_output()
    expect process.wait_for_exit(1m) == 141
  })
}
