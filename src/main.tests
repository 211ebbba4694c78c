// These tests run the real main on a simulated machine.
import server/scenarios { CommandResult, run_command, start_command }
import ./helpers { deed_of }

// The machine also has this in a file of the same name.
const rectangle = """
  # A rectangle
  N 300.03
  N 90 E 199.96
  S 00°00'00" W 299.97
  West 200.04
  """

// The rectangle's gap is exactly on both of these.
const tight_limits = "--max-gap 0.1 --max-share 1:10000"

// The example in README.md.
const lot_7 = """
  # Lot 7
  N 12°30'00" E  310.25   # to an iron pin
  S 78 15 30 E   205.10

  S 10-05 W      297.75
  N 81 35 W      218.15

  """

const lot_7_options = "--max-gap 0.25 --max-share 1:5000 --north 5000 --east 2000"

const usual_limits = "--max-gap 0.1 --max-share 1:5000"

fn with_tool(scene: fn()) {
  scenarios.run(main, autostart: false, files: [("rectangle", rectangle)], scene)
}

fn input_error(message: Str) -> CommandResult {
  CommandResult { exit_code: 2, stderr: "traverse: {message}\n" }
}

test "a deed within its limits gets corners and an area" with scenarios {
  expected = """
    Legs        4
    Perimeter   1000.0000 ft
    Misclosure  0.1000 ft (north 0.0600, east -0.0800)
    Precision   1:10000
    Limits      0.1 ft and 1:10000

    Adjusted by the compass rule.

    Leg    Deed bearing   Deed distance  Corner north  Corner east
    Start                                   5000.0000   -1000.5000
    1      N 00°00'00" E       300.0300     5300.0120   -1000.4760
    2      N 90°00'00" E       199.9600     5300.0000    -800.5000
    3      S 00°00'00" W       299.9700     5000.0120    -800.4760
    4      N 90°00'00" W       200.0400     5000.0000   -1000.5000

    Area  59999.9987 sq ft (1.3774 acres)

    """
  with_tool(() => {
    expect run_command("rectangle {tight_limits} --north 5000 --east -1000.5")
      == CommandResult { stdout: expected }
  })
}

test "a deed over its limits gets only its misclosure" with scenarios {
  expected = """
    Legs        4
    Perimeter   1000.0000 m
    Misclosure  0.1000 m (north 0.0600, east -0.0800)
    Precision   1:10000
    Limits      0.099999 m and 1:10001

    Not adjusted: the misclosure is too large, so there are no corners or area.
      The gap of 0.1 m is over the limit of 0.099999 m.
      The gap is more than 1:10001 of the perimeter.

    """
  with_tool(() => {
    expect run_command("rectangle --max-gap 0.099999 --max-share 1:10001 --unit m")
      == CommandResult { exit_code: 1, stdout: expected }
  })
}

test "only the limit that's missed is named" with scenarios {
  written = deed_of("N 3000.1; E 200.000000001; S 3000; W 200")
  with_tool(() => {
    expect run_command(tight_limits, input: written).stdout
      .ends_with("area.\n  The gap of 0.100000001 ft is over the limit of 0.1 ft.\n")
    expect run_command("rectangle --max-gap 1 --max-share 1:20000").stdout
      .ends_with("area.\n  The gap is more than 1:20000 of the perimeter.\n")
  })
}

test "a boundary that isn't simple gets its offending legs, and no area" with scenarios {
  expected = """
    Legs        5
    Perimeter   360.0000 ft
    Misclosure  0.0000 ft (north 0.0000, east 0.0000)
    Precision   closes exactly
    Limits      0.1 ft and 1:10000

    Adjustment rejected: the boundary would cross or touch itself, so there are no corners or area.
      Leg 1 (N 00°00'00" E 130 ft) overlaps leg 2.
      Leg 2 (S 00°00'00" E 30 ft) overlaps leg 1.
      Leg 3 (N 90°00'00" E 50 ft) crosses or touches leg 1.

    """
  with_tool(() => {
    expect run_command(tight_limits, input: "N 130\nS 30\nE 50\nS 100\nW 50")
      == CommandResult { exit_code: 3, stdout: expected }
  })
}

test "an area in meters is also given in hectares" with scenarios {
  with_tool(() => {
    expect run_command("rectangle {tight_limits} --unit m").stdout
      .ends_with("Area  59999.9987 sq m (6.0000 ha)\n")
  })
}

test "a deed comes from a file or standard input" with scenarios {
  with_tool(() => {
    expect run_command(tight_limits, input: rectangle) == run_command("rectangle {tight_limits}")
    expect run_command("- {tight_limits}", input: rectangle)
      == run_command("rectangle {tight_limits}")
  })
}

test "input that can't be read is refused" with scenarios {
  with_tool(() => {
    expect run_command("x {tight_limits}") == input_error(`"x": no such file or folder`)
    expect run_command(tight_limits, input: "N 1\n\nN 91 E 1")
      == input_error("line 3: a bearing can't be more than 90 degrees")
    expect run_command(tight_limits, input: "") == input_error("a boundary needs at least 3 legs")
    scenarios.write_file("latin", [0x4e, 0xb0])
    expect run_command("latin {tight_limits}") == input_error("line 1: the deed isn't UTF-8 text")
  })
}

test "both limits have to be given, and make sense" with scenarios {
  with_tool(() => {
    expect run_command("rectangle --max-share 1:2")
      == input_error("--max-gap is needed (see --help)")
    expect run_command("rectangle --max-gap 1") == input_error("--max-share is needed (see --help)")
    expect run_command("rectangle --max-gap -1 --max-share 1:2")
      == input_error("--max-gap: can't be negative (see --help)")
    expect run_command("rectangle --max-gap 1 --max-share 2")
      == input_error("--max-share must be a ratio such as 1:10000 (see --help)")
  })
}

test "a reader that goes away ends the tool with 141" with scenarios {
  with_tool(() => {
    process = start_command("rectangle {tight_limits}")
    process.close_output()
    expect process.wait_for_exit(1m) == 141
  })
}

test "a description has the adjusted calls and monuments, and its own figures" with scenarios {
  written = lot_7.replace("iron pin", "iron pin  ").replace("297.75", "297.75\t#to a stone, #4\r")
    + "# 1.5 acres, more or less\n"
  described = """
    # Adjusted by the compass rule, in ft, from north 5000.0000, east 2000.0000
    N 12°29'52" E 310.27 # to an iron pin
    S 78°15'41" E 205.09
    S 10°05'08" W 297.73 #to a stone, #4
    N 81°34'49" W 218.16
    # Misclosure  0.0080 ft (north 0.0075, east -0.0030)
    # Precision   1:128114
    # Area  64276.5254 sq ft (1.4756 acres)

    """
  fed_back = """
    Legs        4
    Perimeter   1031.2500 ft
    Misclosure  0.0080 ft (north 0.0075, east -0.0030)
    Precision   1:128114
    Limits      0.25 ft and 1:5000

    Adjusted by the compass rule.

    Leg    Deed bearing   Deed distance  Corner north  Corner east
    Start                                   5000.0000    2000.0000
    1      N 12°29'52" E       310.2700     5302.9157    2067.1439
    2      S 78°15'41" E       205.0900     5261.1893    2267.9452
    3      S 10°05'08" W       297.7300     4968.0578    2215.8080
    4      N 81°34'49" W       218.1600     5000.0000    2000.0000

    Area  64276.5254 sq ft (1.4756 acres)

    """
  with_tool(() => {
    scenarios.write_file("lot.txt", written)
    expect run_command("lot.txt {lot_7_options} --describe") == CommandResult { stdout: described }
    expect run_command(lot_7_options, input: described) == CommandResult { stdout: fed_back }
  })
}

test "a description in meters has three places" with scenarios {
  written = "N 400.001\nE 250.001\nS 400\nW 250\n"
  expected = """
    # Adjusted by the compass rule, in m, from north 0.0000, east 0.0000
    N 00°00'00" E 400.001
    N 90°00'00" E 250.001
    S 00°00'00" E 400.000
    N 90°00'00" W 250.000
    # Misclosure  0.0014 m (north 0.0010, east 0.0010)
    # Precision   1:919240
    # Area  100000.3250 sq m (10.0000 ha)

    """
  with_tool(() => {
    expect run_command("--max-gap 0.02 --max-share 1:10000 --unit m --describe", input: written)
      == CommandResult { stdout: expected }
  })
}

test "a description's seconds carry, and its distances show all their places" with scenarios {
  written =
    "N 29°59'59.7\" E 120\nS 60°00'00.3\" E 80.5\nS 29°59'59.7\" W 120\nN 60°00'00.3\" W 80.5\n"
  expected = """
    # Adjusted by the compass rule, in ft, from north 0.0000, east 0.0000
    N 30°00'00" E 120.00
    S 60°00'00" E 80.50
    S 30°00'00" W 120.00
    N 60°00'00" W 80.50
    # Misclosure  0.0000 ft (north 0.0000, east 0.0000)
    # Precision   closes exactly
    # Area  9660.0000 sq ft (0.2218 acres)

    """
  with_tool(() => {
    expect run_command("--max-gap 0 --max-share 1:5000 --describe", input: written)
      == CommandResult { stdout: expected }
  })
}

test "a description gets another place if it would be over a limit" with scenarios {
  written = "N 100.004\nE 60\nS 50.006\nS 49.998\nW 60\n"
  expected = """
    # Adjusted by the compass rule, in ft, from north 0.0000, east 0.0000
    N 00°00'00" E 100.004
    N 90°00'00" E 60.000
    S 00°00'00" E 50.006
    S 00°00'00" E 49.998
    N 90°00'00" W 60.000
    # Misclosure  0.0000 ft (north 0.0000, east 0.0000)
    # Precision   closes exactly
    # Area  6000.2400 sq ft (0.1377 acres)

    """
  with_tool(() => {
    expect run_command("--max-gap 0.005 --max-share 1:5000 --describe", input: written)
      == CommandResult { stdout: expected }
  })
}

test "a description gets more places if it would touch itself" with scenarios {
  written = "E 100\nN 100\nW 40\nS 99.9996\nW 20\nN 99.9996\nW 40\nS 100\n"
  expected = """
    # Adjusted by the compass rule, in ft, from north 0.0000, east 0.0000
    N 90°00'00" E 100.0000
    N 00°00'00" E 100.0000
    N 90°00'00" W 40.0000
    S 00°00'00" E 99.9996
    N 90°00'00" W 20.0000
    N 00°00'00" E 99.9996
    N 90°00'00" W 40.0000
    S 00°00'00" E 100.0000
    # Misclosure  0.0000 ft (north 0.0000, east 0.0000)
    # Precision   closes exactly
    # Area  8000.0080 sq ft (0.1837 acres)

    """
  with_tool(() => {
    expect run_command("{usual_limits} --describe", input: written)
      == CommandResult { stdout: expected }
  })
}

test "there's no description if four more places aren't enough" with scenarios {
  written = "E 100\nN 100\nW 40\nS 99.9999996\nW 20\nN 99.9999996\nW 40\nS 100\n"
  stderr = "traverse: no rounded calls meet the limits and stay simple\n"
  with_tool(() => {
    expect run_command("{usual_limits} --describe", input: written)
      == CommandResult { exit_code: 5, stderr }
  })
}

test "a deed that's over its limits gets its report, and no description" with scenarios {
  written = "N 100\nE 100\nS 101\nW 100\n"
  expected = """
    Legs        4
    Perimeter   401.0000 ft
    Misclosure  1.0000 ft (north -1.0000, east 0.0000)
    Precision   1:401
    Limits      0.1 ft and 1:5000

    Not adjusted: the misclosure is too large, so there are no corners or area.
      The gap of 1 ft is over the limit of 0.1 ft.
      The gap is more than 1:5000 of the perimeter.

    """
  with_tool(() => {
    expect run_command("{usual_limits} --describe", input: written)
      == CommandResult { exit_code: 1, stdout: expected }
  })
}

test "any refusal is the same with --describe, even if rounding would mend the deed"
    with scenarios {
  (legs, exit_code) = each(
    ("N 100.001; E 100; S 100; W 100", 1),
    ("N 100; E 100; S 100; W 100.0001; N 91 E 1", 2),
    ("N 100; S 100", 2),
    ("N 130; S 30; E 50; S 100; W 50", 3),
  )
  input = deed_of(legs)
  with_tool(() => {
    refusal = run_command("--max-gap 0 --max-share 1:1", input: input)
    expect refusal.exit_code == exit_code
    expect run_command("--max-gap 0 --max-share 1:1 --describe", input: input) == refusal
  })
}

test "a description whose reader goes away exits with 4" with scenarios {
  with_tool(() => {
    process = start_command("rectangle {tight_limits} --describe")
    process.close_output()
    expect process.wait_for_exit(1m) == 4
  })
}

test "a deed that's over its limits can have a rough area, and still no description"
    with scenarios {
  written = "N 100\nE 100\nS 101\nW 100\n"
  expected = """
    Legs        4
    Perimeter   401.0000 ft
    Misclosure  1.0000 ft (north -1.0000, east 0.0000)
    Precision   1:401
    Limits      0.1 ft and 1:5000

    Not adjusted: the misclosure is too large, so there are no corners.
      The gap of 1 ft is over the limit of 0.1 ft.
      The gap is more than 1:5000 of the perimeter.

    Rough area  10050.0000 sq ft (0.2307 acres), unadjusted, with leg 4 run to the start

    """
  flags = each("--rough-area", "--describe --rough-area")
  options = "{usual_limits} {flags}"
  with_tool(() => {
    expect run_command(options, input: written) == CommandResult { exit_code: 1, stdout: expected }
  })
}

test "a deed with a mistyped distance gets a rough area" with scenarios {
  written = lot_7.replace("297.75", "279.75")
  expected = """
    Legs        4
    Perimeter   1013.2500 ft
    Misclosure  17.9438 ft (north 17.6599, east 3.1795)
    Precision   1:56
    Limits      0.25 ft and 1:5000

    Not adjusted: the misclosure is too large, so there are no corners.
      The gap of 17.9438178 ft is over the limit of 0.25 ft.
      The gap is more than 1:5000 of the perimeter.

    Rough area  62319.5551 sq ft (1.4307 acres), unadjusted, with leg 4 run to the start

    """
  options = "{lot_7_options} --rough-area"
  with_tool(() => {
    expect run_command(options, input: written) == CommandResult { exit_code: 1, stdout: expected }
  })
}

test "a deed that only misses the share gets a rough area, here in meters" with scenarios {
  written = "E 300\nN 100\nW 200\nN 150\nW 100\nS 205\n"
  expected = """
    Legs        6
    Perimeter   1055.0000 m
    Misclosure  45.0000 m (north 45.0000, east 0.0000)
    Precision   1:23
    Limits      50 m and 1:5000

    Not adjusted: the misclosure is too large, so there are no corners.
      The gap is more than 1:5000 of the perimeter.

    Rough area  45000.0000 sq m (4.5000 ha), unadjusted, with leg 6 run to the start

    """
  options = "--max-gap 50 --max-share 1:5000 --unit m --rough-area"
  with_tool(() => {
    expect run_command(options, input: written) == CommandResult { exit_code: 1, stdout: expected }
  })
}

test "a deed that only misses the distance gets a rough area, here from a far start"
    with scenarios {
  written = "N 30 E 400\nS 60 E 300\nS 66 52 W 500.4\n"
  expected = """
    Legs        3
    Perimeter   1200.4000 ft
    Misclosure  0.4010 ft (north -0.1831, east -0.3568)
    Precision   1:2993
    Limits      0.25 ft and 1:1000

    Not adjusted: the misclosure is too large, so there are no corners.
      The gap of 0.400993303 ft is over the limit of 0.25 ft.

    Rough area  60000.0000 sq ft (1.3774 acres), unadjusted, with leg 3 run to the start

    """
  options = "--max-gap 0.25 --max-share 1:1000 --north=-750000.5 --east 2100000 --rough-area"
  with_tool(() => {
    expect run_command(options, input: written) == CommandResult { exit_code: 1, stdout: expected }
  })
}

test "a deed within its limits gets its usual report with --rough-area" with scenarios {
  expected = """
    Legs        4
    Perimeter   1031.2500 ft
    Misclosure  0.0681 ft (north -0.0621, east 0.0280)
    Precision   1:15136
    Limits      0.25 ft and 1:5000

    Adjusted by the compass rule.

    Leg    Deed bearing   Deed distance  Corner north  Corner east
    Start                                   5000.0000    2000.0000
    1      N 12°30'00" E       310.2500     5302.9145    2067.1420
    2      S 78°15'30" E       205.1000     5261.1891    2267.9447
    3      S 10°05'00" W       297.7500     4968.0561    2215.8064
    4      N 81°35'00" W       218.1500     5000.0000    2000.0000

    Area  64276.5396 sq ft (1.4756 acres)

    """
  options = "{lot_7_options} --rough-area"
  with_tool(() => {
    expect run_command(options, input: lot_7) == CommandResult { stdout: expected }
  })
}

test "--rough-area changes nothing for a deed that meets its limits or can't be read"
    with scenarios {
  (legs, exit_code) = each(
    ("N 100; E 100; S 100.01; W 100", 0),
    ("N 100; E 100; S 101; to the beginning", 2),
    ("N 100; S 90", 2),
    // Only the correction carries this notch across, so its rough boundary is simple.
    ("N 100; E 50; S 40; W 49.999; S 20; E 49.999; S 40; W 49.95", 3),
  )
  input = deed_of(legs)
  options = "{usual_limits}{each("", " --describe")}"
  with_tool(() => {
    usual = run_command(options, input: input)
    expect usual.exit_code == exit_code
    expect run_command("{options} --rough-area", input: input) == usual
  })
}

test "a last leg that can't be read is refused, though a rough area wouldn't use it"
    with scenarios {
  written = "N 100\nE 100\nS 101\nto the beginning\n"
  with_tool(() => {
    expect run_command("{usual_limits} --rough-area", input: written)
      == input_error("line 4: {deed.Mistake.bad_distance.message}")
  })
}

test "the rough area is the same from any coordinates, and whichever limit is missed"
    with scenarios {
  missed = each("--max-gap 0 --max-share 1:1", "--max-gap 9 --max-share 1:10001")
  start = each("", "--north 1000000000 --east -999999999.999999999")
  with_tool(() => {
    ran = run_command("rectangle {missed} {start} --rough-area")
    expect ran.exit_code == 1
    expect ran.stdout.lines().last()
      == "Rough area  59988.0000 sq ft (1.3771 acres), unadjusted, with leg 4 run to the start"
  })
}

test "the rough area depends on which leg is last" with scenarios {
  (written, area) =
    each(("N 100\nE 100\nS 110\nW 100", 10_500), ("W 100\nN 100\nE 100\nS 110", 10_000))
  with_tool(() => {
    ran = run_command("{tight_limits} --rough-area", input: written)
    expect ran.stdout.contains("\nRough area  {area}.0000 sq ft")
  })
}

test "a rough boundary that isn't simple gets its offending legs, and no area" with scenarios {
  // This is a bow tie, whose two halves would cancel to an area of 0.
  written = "N 100\nE 100\nN 100\nE 10\n"
  expected = """
    Legs        4
    Perimeter   310.0000 ft
    Misclosure  228.2542 ft (north 200.0000, east 110.0000)
    Precision   1:1
    Limits      500 ft and 1:5000

    Not adjusted: the misclosure is too large, so there are no corners or area.
      The gap is more than 1:5000 of the perimeter.

    No rough area: with leg 4 run to the start, the unadjusted boundary would cross or touch itself.
      Leg 2 (N 90°00'00" E 100 ft) crosses or touches leg 4.
      Leg 4 (run to the start) crosses or touches leg 2.

    """
  flags = each("--rough-area", "--describe --rough-area")
  with_tool(() => {
    expect run_command("--max-gap 500 --max-share 1:5000 {flags}", input: written)
      == CommandResult { exit_code: 1, stdout: expected }
  })
}

test "a leg that's retraced is rejected, though the adjustment would open it" with scenarios {
  written = "N 100\nE 50\nN 20\nS 20\nE 50\nS 100\nW 100.01\n"
  expected = """
    Legs        7
    Perimeter   440.0100 ft
    Misclosure  0.0100 ft (north 0.0000, east -0.0100)
    Precision   1:44001
    Limits      0.1 ft and 1:5000

    Adjustment rejected: the boundary would cross or touch itself, so there are no corners or area.
      Leg 3 (N 00°00'00" E 20 ft) overlaps leg 4.
      Leg 4 (S 00°00'00" E 20 ft) overlaps leg 3.

    """
  with_tool(() => {
    expect run_command(usual_limits, input: written)
      == CommandResult { exit_code: 3, stdout: expected }
  })
}

test "a tie out and back can't lengthen the perimeter until a deed passes" with scenarios {
  written = "N 45 E 50\nN 100\nE 100\nS 100\nW 99.91\nS 45 W 50\n"
  expected = """
    Legs        6
    Perimeter   499.9100 ft
    Misclosure  0.0900 ft (north 0.0000, east 0.0900)
    Precision   1:5554
    Limits      0.1 ft and 1:5000

    Adjustment rejected: the boundary would cross or touch itself, so there are no corners or area.
      Leg 1 (N 45°00'00" E 50 ft) overlaps leg 6.
      Leg 6 (S 45°00'00" W 50 ft) overlaps leg 1.

    """
  with_tool(() => {
    expect run_command("{usual_limits} --describe", input: written)
      == CommandResult { exit_code: 3, stdout: expected }
  })
}

test "opposite calls overlap, whatever their letters and distances" with scenarios {
  written = "N 100\nE 50\nN 0 W 20\nS 0 W 15\nE 50\nS 105\nW 100.01\n"
  expected = """
    Legs        7
    Perimeter   440.0100 ft
    Misclosure  0.0100 ft (north 0.0000, east -0.0100)
    Precision   1:44001
    Limits      0.1 ft and 1:5000

    Adjustment rejected: the boundary would cross or touch itself, so there are no corners or area.
      Leg 3 (N 00°00'00" W 20 ft) overlaps leg 4.
      Leg 4 (S 00°00'00" W 15 ft) overlaps leg 3.

    """
  with_tool(() => {
    expect run_command(usual_limits, input: written)
      == CommandResult { exit_code: 3, stdout: expected }
  })
}

test "a description gets another place if neighboring calls would be opposite" with scenarios {
  written = "N 100\nE 50.004\nN 0 0 0.3 E 20\nS 0 0 0.3 E 20\nE 50.004\nS 100\nW 100.008\n"
  expected = """
    # Adjusted by the compass rule, in ft, from north 0.0000, east 0.0000
    N 00°00'00" E 100.000
    N 90°00'00" E 50.004
    N 00°00'00.3" E 20.000
    S 00°00'00.3" E 20.000
    N 90°00'00" E 50.004
    S 00°00'00" E 100.000
    N 90°00'00" W 100.008
    # Misclosure  0.0001 ft (north 0.0000, east 0.0001)
    # Precision   1:7563317
    # Area  10000.8032 sq ft (0.2296 acres)

    """
  with_tool(() => {
    expect run_command("{usual_limits} --describe", input: written)
      == CommandResult { stdout: expected }
  })
}

test "a description in meters isn't read in the default unit" with scenarios {
  written = """
    # Adjusted by the compass rule, in m, from north 0.0000, east 0.0000
    N 00°00'00" E 100.000
    N 90°00'00" E 100.000
    S 00°00'00" E 100.000
    N 90°00'00" W 100.000
    # Misclosure  0.0000 m (north 0.0000, east 0.0000)
    # Precision   closes exactly
    # Area  10000.0000 sq m (1.0000 ha)

    """
  with_tool(() => {
    expect run_command(usual_limits, input: written)
      == input_error("line 1: this description is in m, so it needs --unit m")
    expect run_command("{usual_limits} --unit m", input: written).exit_code == 0
  })
}

test "a description in feet isn't read in meters, wherever its heading stands" with scenarios {
  written = """
    # A square
    # Adjusted by the compass rule, in ft, from north 0.0000, east 0.0000
    N 00°00'00" E 100.00
    N 90°00'00" E 100.00
    S 00°00'00" E 100.00
    N 90°00'00" W 100.00
    # Misclosure  0.0000 ft (north 0.0000, east 0.0000)
    # Precision   closes exactly
    # Area  10000.0000 sq ft (0.2296 acres)

    """
  with_tool(() => {
    expect run_command("{usual_limits} --unit m --describe", input: written)
      == input_error("line 2: this description is in ft, so it needs --unit ft")
    expect run_command("{usual_limits} --unit ft", input: written).exit_code == 0
  })
}

test "a bearing whose parts are run together is refused" with scenarios {
  written = "N 0030 E 100\nS 89 30 E 100\nS 0030 W 100\nN 89 30 W 100\n"
  message = "degrees, minutes and whole seconds each have at most two digits"
  with_tool(() => {
    expect run_command(usual_limits, input: written) == input_error("line 1: {message}")
  })
}

test "points after a bearing's letters aren't called a fraction" with scenarios {
  written = "N. 45 E. 100\nS 45 E 100\nS 45 W 100\nN 45 W 100\n"
  with_tool(() => {
    expect run_command(usual_limits, input: written)
      == input_error("line 1: expected a bearing and a distance, such as N 45 30 15 E 120.50")
  })
}
