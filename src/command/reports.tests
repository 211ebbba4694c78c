// The report of a deed that's adjusted, over its limits or not simple.
import server/scenarios { CommandResult, run_command }
import ../helpers { deed_of }
import ../main { tight_limits, usual_limits, with_tool }

test "a deed within its limits gets corners and an area" with scenarios {
  expected = """
    Legs        4
    Perimeter   1000.0000 ft
    Misclosure  0.1000 ft (north 0.0600, east -0.0800)
    Precision   1:10000
    Limits      0.1 ft and 1:10000

    Adjusted by the compass rule.

    Leg    Deed bearing   Deed distance  Corner north  Corner east
    Start                                   5000.0000   -1000.5000
    1      N 00°00'00" E       300.0300     5300.0120   -1000.4760
    2      N 90°00'00" E       199.9600     5300.0000    -800.5000
    3      S 00°00'00" W       299.9700     5000.0120    -800.4760
    4      N 90°00'00" W       200.0400     5000.0000   -1000.5000

    Area  59999.9987 sq ft (1.3774 acres)

    """
  with_tool(() => {
    expect run_command("rectangle {tight_limits} --north 5000 --east -1000.5")
      == CommandResult { stdout: expected }
  })
}

test "an area in meters is also given in hectares" with scenarios {
  with_tool(() => {
    expect run_command("rectangle {tight_limits} --unit m").stdout
      .ends_with("Area  59999.9987 sq m (6.0000 ha)\n")
  })
}

test "a Windows file in mixed notations is adjusted, with its gap on both limits" with scenarios {
  written = [
    "\u{feff}N27°14'05.5\"E 150.015",
    "s 62-45-54.5 e\t100.02",
    "South 27° 14′ 5.5\u{2033} West 149.985 # to a pin",
    "N 62 45 54.5 W 99.98",
  ]
  expected = """
    Legs        4
    Perimeter   500.0000 m
    Misclosure  0.0500 m (north 0.0084, east 0.0493)
    Precision   1:10000
    Limits      0.05 m and 1:10000

    Adjusted by the compass rule.

    Leg    Deed bearing     Deed distance  Corner north  Corner east
    Start                                     1200.5000    -300.0000
    1      N 27°14'05.5" E       150.0150     1333.8815    -231.3621
    2      S 62°45'54.5" E       100.0200     1288.1068    -142.4403
    3      S 27°14'05.5" W       149.9850     1154.7469    -211.0941
    4      N 62°45'54.5" W        99.9800     1200.5000    -300.0000

    Area  14999.9997 sq m (1.5000 ha)

    """
  options = "--max-gap 0.05 --max-share 1:10000 --unit m --north 1200.5 --east -300"
  with_tool(() => {
    scenarios.write_file("lot.txt", written.join("\r\n") + "\r\n")
    expect run_command("lot.txt {options}") == CommandResult { stdout: expected }
  })
}

test "a deed over its limits gets only its misclosure" with scenarios {
  expected = """
    Legs        4
    Perimeter   1000.0000 m
    Misclosure  0.1000 m (north 0.0600, east -0.0800)
    Precision   1:10000
    Limits      0.099999 m and 1:10001

    Not adjusted: the misclosure is too large, so there are no corners or area.
      The gap of 0.1 m is over the limit of 0.099999 m.
      The gap is more than 1:10001 of the perimeter.

    """
  with_tool(() => {
    expect run_command("rectangle --max-gap 0.099999 --max-share 1:10001 --unit m")
      == CommandResult { exit_code: 1, stdout: expected }
  })
}

test "only the limit that's missed is named" with scenarios {
  written = deed_of("N 3000.1; E 200.000000001; S 3000; W 200")
  with_tool(() => {
    expect run_command(tight_limits, input: written).stdout
      .ends_with("area.\n  The gap of 0.100000001 ft is over the limit of 0.1 ft.\n")
    expect run_command("rectangle --max-gap 1 --max-share 1:20000").stdout
      .ends_with("area.\n  The gap is more than 1:20000 of the perimeter.\n")
  })
}

test "a gap that's printed as equal to its limit can still be over it" with scenarios {
  written = "N 80.05\nE 60.000000001\nS 80\nW 60\n"
  expected = """
    Legs        4
    Perimeter   280.0500 ft
    Misclosure  0.0500 ft (north 0.0500, east 0.0000)
    Precision   1:5601
    Limits      0.05 ft and 1:5000

    Not adjusted: the misclosure is too large, so there are no corners or area.
      The gap of 0.050000001 ft is over the limit of 0.05 ft.

    """
  with_tool(() => {
    expect run_command("- --max-gap 0.05 --max-share 1:5000", input: written)
      == CommandResult { exit_code: 1, stdout: expected }
  })
}

test "a bow tie is rejected, and the two legs that cross are named" with scenarios {
  written = "N 45 E 141.42\nS 100\nN 45 W 141.42\nS 100\n"
  expected = """
    Legs        4
    Perimeter   482.8400 ft
    Misclosure  0.0019 ft (north -0.0019, east 0.0000)
    Precision   1:251740
    Limits      0.1 ft and 1:5000

    Adjustment rejected: the boundary would cross or touch itself, so there are no corners or area.
      Leg 1 (N 45°00'00" E 141.42 ft) crosses or touches leg 3.
      Leg 3 (N 45°00'00" W 141.42 ft) crosses or touches leg 1.

    """
  with_tool(() => {
    expect run_command(usual_limits, input: written)
      == CommandResult { exit_code: 3, stdout: expected }
  })
}

test "a boundary that isn't simple gets its offending legs, and no area" with scenarios {
  expected = """
    Legs        5
    Perimeter   360.0000 ft
    Misclosure  0.0000 ft (north 0.0000, east 0.0000)
    Precision   closes exactly
    Limits      0.1 ft and 1:10000

    Adjustment rejected: the boundary would cross or touch itself, so there are no corners or area.
      Leg 1 (N 00°00'00" E 130 ft) overlaps leg 2.
      Leg 2 (S 00°00'00" E 30 ft) overlaps leg 1.
      Leg 3 (N 90°00'00" E 50 ft) crosses or touches leg 1.

    """
  with_tool(() => {
    expect run_command(tight_limits, input: "N 130\nS 30\nE 50\nS 100\nW 50")
      == CommandResult { exit_code: 3, stdout: expected }
  })
}

test "a leg that's retraced is rejected, though the adjustment would open it" with scenarios {
  written = "N 100\nE 50\nN 20\nS 20\nE 50\nS 100\nW 100.01\n"
  expected = """
    Legs        7
    Perimeter   440.0100 ft
    Misclosure  0.0100 ft (north 0.0000, east -0.0100)
    Precision   1:44001
    Limits      0.1 ft and 1:5000

    Adjustment rejected: the boundary would cross or touch itself, so there are no corners or area.
      Leg 3 (N 00°00'00" E 20 ft) overlaps leg 4.
      Leg 4 (S 00°00'00" E 20 ft) overlaps leg 3.

    """
  with_tool(() => {
    expect run_command(usual_limits, input: written)
      == CommandResult { exit_code: 3, stdout: expected }
  })
}

test "a tie out and back can't lengthen the perimeter until a deed passes" with scenarios {
  written = "N 45 E 50\nN 100\nE 100\nS 100\nW 99.91\nS 45 W 50\n"
  expected = """
    Legs        6
    Perimeter   499.9100 ft
    Misclosure  0.0900 ft (north 0.0000, east 0.0900)
    Precision   1:5554
    Limits      0.1 ft and 1:5000

    Adjustment rejected: the boundary would cross or touch itself, so there are no corners or area.
      Leg 1 (N 45°00'00" E 50 ft) overlaps leg 6.
      Leg 6 (S 45°00'00" W 50 ft) overlaps leg 1.

    """
  with_tool(() => {
    expect run_command("{usual_limits} --describe", input: written)
      == CommandResult { exit_code: 3, stdout: expected }
  })
}

test "opposite calls overlap, whatever their letters and distances" with scenarios {
  written = "N 100\nE 50\nN 0 W 20\nS 0 W 15\nE 50\nS 105\nW 100.01\n"
  expected = """
    Legs        7
    Perimeter   440.0100 ft
    Misclosure  0.0100 ft (north 0.0000, east -0.0100)
    Precision   1:44001
    Limits      0.1 ft and 1:5000

    Adjustment rejected: the boundary would cross or touch itself, so there are no corners or area.
      Leg 3 (N 00°00'00" W 20 ft) overlaps leg 4.
      Leg 4 (S 00°00'00" W 15 ft) overlaps leg 3.

    """
  with_tool(() => {
    expect run_command(usual_limits, input: written)
      == CommandResult { exit_code: 3, stdout: expected }
  })
}
