// What --rough-area adds to a report, and when it adds nothing.
import server/scenarios { CommandResult, run_command }
import ../helpers { deed_of }
import ../main { lot_7, lot_7_options, tight_limits, usual_limits, with_tool }

test "a deed that's over its limits can have a rough area, and still no description"
    with scenarios {
  written = "N 100\nE 100\nS 101\nW 100\n"
  expected = """
    Legs        4
    Perimeter   401.0000 ft
    Misclosure  1.0000 ft (north -1.0000, east 0.0000)
    Precision   1:401
    Limits      0.1 ft and 1:5000

    Not adjusted: the misclosure is too large, so there are no corners.
      The gap of 1 ft is over the limit of 0.1 ft.
      The gap is more than 1:5000 of the perimeter.

    Rough area  10050.0000 sq ft (0.2307 acres), unadjusted, with leg 4 run to the start

    """
  flags = each("--rough-area", "--describe --rough-area")
  options = "{usual_limits} {flags}"
  with_tool(() => {
    expect run_command(options, input: written) == CommandResult { exit_code: 1, stdout: expected }
  })
}

test "a deed with a mistyped distance gets a rough area" with scenarios {
  written = lot_7.replace("297.75", "279.75")
  expected = """
    Legs        4
    Perimeter   1013.2500 ft
    Misclosure  17.9438 ft (north 17.6599, east 3.1795)
    Precision   1:56
    Limits      0.25 ft and 1:5000

    Not adjusted: the misclosure is too large, so there are no corners.
      The gap of 17.9438178 ft is over the limit of 0.25 ft.
      The gap is more than 1:5000 of the perimeter.

    Rough area  62319.5551 sq ft (1.4307 acres), unadjusted, with leg 4 run to the start

    """
  options = "{lot_7_options} --rough-area"
  with_tool(() => {
    expect run_command(options, input: written) == CommandResult { exit_code: 1, stdout: expected }
  })
}

test "a deed that only misses the share gets a rough area, here in meters" with scenarios {
  written = "E 300\nN 100\nW 200\nN 150\nW 100\nS 205\n"
  expected = """
    Legs        6
    Perimeter   1055.0000 m
    Misclosure  45.0000 m (north 45.0000, east 0.0000)
    Precision   1:23
    Limits      50 m and 1:5000

    Not adjusted: the misclosure is too large, so there are no corners.
      The gap is more than 1:5000 of the perimeter.

    Rough area  45000.0000 sq m (4.5000 ha), unadjusted, with leg 6 run to the start

    """
  options = "--max-gap 50 --max-share 1:5000 --unit m --rough-area"
  with_tool(() => {
    expect run_command(options, input: written) == CommandResult { exit_code: 1, stdout: expected }
  })
}

test "a deed that only misses the distance gets a rough area, here from a far start"
    with scenarios {
  written = "N 30 E 400\nS 60 E 300\nS 66 52 W 500.4\n"
  expected = """
    Legs        3
    Perimeter   1200.4000 ft
    Misclosure  0.4010 ft (north -0.1831, east -0.3568)
    Precision   1:2993
    Limits      0.25 ft and 1:1000

    Not adjusted: the misclosure is too large, so there are no corners.
      The gap of 0.400993303 ft is over the limit of 0.25 ft.

    Rough area  60000.0000 sq ft (1.3774 acres), unadjusted, with leg 3 run to the start

    """
  options = "--max-gap 0.25 --max-share 1:1000 --north=-750000.5 --east 2100000 --rough-area"
  with_tool(() => {
    expect run_command(options, input: written) == CommandResult { exit_code: 1, stdout: expected }
  })
}

test "the rough area is the same from any coordinates, and whichever limit is missed"
    with scenarios {
  missed = each("--max-gap 0 --max-share 1:1", "--max-gap 9 --max-share 1:10001")
  start = each("", "--north 1000000000 --east -999999999.999999999")
  with_tool(() => {
    ran = run_command("rectangle {missed} {start} --rough-area")
    expect ran.exit_code == 1
    expect ran.stdout.lines().last()
      == "Rough area  59988.0000 sq ft (1.3771 acres), unadjusted, with leg 4 run to the start"
  })
}

test "the rough area depends on which leg is last" with scenarios {
  (written, area) =
    each(("N 100\nE 100\nS 110\nW 100", 10_500), ("W 100\nN 100\nE 100\nS 110", 10_000))
  with_tool(() => {
    ran = run_command("{tight_limits} --rough-area", input: written)
    expect ran.stdout.contains("\nRough area  {area}.0000 sq ft")
  })
}

test "a last call that's opposite the one before it still gets a rough area" with scenarios {
  written = "N 120\nE 80\nS 110\nN 5\n"
  expected = """
    Legs        4
    Perimeter   315.0000 ft
    Misclosure  81.3941 ft (north 15.0000, east 80.0000)
    Precision   1:3
    Limits      0.1 ft and 1:5000

    Not adjusted: the misclosure is too large, so there are no corners.
      The gap of 81.394102981 ft is over the limit of 0.1 ft.
      The gap is more than 1:5000 of the perimeter.

    Rough area  9200.0000 sq ft (0.2112 acres), unadjusted, with leg 4 run to the start

    """
  with_tool(() => {
    expect run_command("{usual_limits} --rough-area", input: written)
      == CommandResult { exit_code: 1, stdout: expected }
  })
}

test "a rough boundary that isn't simple gets its offending legs, and no area" with scenarios {
  // This is a bow tie, whose two halves would cancel to an area of 0.
  written = "N 100\nE 100\nN 100\nE 10\n"
  expected = """
    Legs        4
    Perimeter   310.0000 ft
    Misclosure  228.2542 ft (north 200.0000, east 110.0000)
    Precision   1:1
    Limits      500 ft and 1:5000

    Not adjusted: the misclosure is too large, so there are no corners or area.
      The gap is more than 1:5000 of the perimeter.

    No rough area: with leg 4 run to the start, the unadjusted boundary would cross or touch itself.
      Leg 2 (N 90°00'00" E 100 ft) crosses or touches leg 4.
      Leg 4 (run to the start) crosses or touches leg 2.

    """
  flags = each("--rough-area", "--describe --rough-area")
  with_tool(() => {
    expect run_command("--max-gap 500 --max-share 1:5000 {flags}", input: written)
      == CommandResult { exit_code: 1, stdout: expected }
  })
}

test "a last leg that already begins on the start leaves no rough area" with scenarios {
  written = "N 60\nE 40\nS 60\nW 40\nW 12\n"
  expected = """
    Legs        5
    Perimeter   212.0000 ft
    Misclosure  12.0000 ft (north 0.0000, east -12.0000)
    Precision   1:17
    Limits      0.1 ft and 1:5000

    Not adjusted: the misclosure is too large, so there are no corners or area.
      The gap of 12 ft is over the limit of 0.1 ft.
      The gap is more than 1:5000 of the perimeter.

    No rough area: with leg 5 run to the start, the unadjusted boundary would cross or touch itself.
      Leg 1 (N 00°00'00" E 60 ft) crosses or touches leg 4.
      Leg 4 (N 90°00'00" W 40 ft) crosses or touches leg 1.
      Leg 5 (run to the start) overlaps leg 1.

    """
  with_tool(() => {
    expect run_command("{usual_limits} --rough-area", input: written)
      == CommandResult { exit_code: 1, stdout: expected }
  })
}

test "a deed within its limits gets its usual report with --rough-area" with scenarios {
  expected = """
    Legs        4
    Perimeter   1031.2500 ft
    Misclosure  0.0681 ft (north -0.0621, east 0.0280)
    Precision   1:15136
    Limits      0.25 ft and 1:5000

    Adjusted by the compass rule.

    Leg    Deed bearing   Deed distance  Corner north  Corner east
    Start                                   5000.0000    2000.0000
    1      N 12°30'00" E       310.2500     5302.9145    2067.1420
    2      S 78°15'30" E       205.1000     5261.1891    2267.9447
    3      S 10°05'00" W       297.7500     4968.0561    2215.8064
    4      N 81°35'00" W       218.1500     5000.0000    2000.0000

    Area  64276.5396 sq ft (1.4756 acres)

    """
  options = "{lot_7_options} --rough-area"
  with_tool(() => {
    expect run_command(options, input: lot_7) == CommandResult { stdout: expected }
  })
}

test "a deed that only crosses itself once it's adjusted gets no rough area" with scenarios {
  written = "N 200\nE 80\nS 70\nW 79.998\nS 60\nE 79.998\nS 70\nW 79.92\n"
  expected = """
    Legs        8
    Perimeter   719.9160 ft
    Misclosure  0.0800 ft (north 0.0000, east 0.0800)
    Precision   1:8998
    Limits      0.1 ft and 1:5000

    Adjustment rejected: the boundary would cross or touch itself, so there are no corners or area.
      Leg 1 (N 00°00'00" E 200 ft) crosses or touches leg 4.
      Leg 4 (N 90°00'00" W 79.998 ft) crosses or touches leg 1.
      Leg 6 (N 90°00'00" E 79.998 ft) crosses or touches leg 1.

    """
  with_tool(() => {
    expect run_command("{usual_limits} --rough-area", input: written)
      == CommandResult { exit_code: 3, stdout: expected }
  })
}

test "--rough-area changes nothing for a deed that meets its limits or can't be read"
    with scenarios {
  (legs, exit_code) = each(
    ("N 100; E 100; S 100.01; W 100", 0),
    ("N 100; E 100; S 101; to the beginning", 2),
    ("N 100; S 90", 2),
    // Only the correction carries this notch across, so its rough boundary is simple.
    ("N 100; E 50; S 40; W 49.999; S 20; E 49.999; S 40; W 49.95", 3),
  )
  input = deed_of(legs)
  options = "{usual_limits}{each("", " --describe")}"
  with_tool(() => {
    usual = run_command(options, input: input)
    expect usual.exit_code == exit_code
    expect run_command("{options} --rough-area", input: input) == usual
  })
}
