// What --describe prints, and when it gives no description.
import server/scenarios { CommandResult, run_command }
import ../helpers { deed_of }
import ../main { lot_7, lot_7_options, usual_limits, with_tool }

test "a description has the adjusted calls and monuments, and its own figures" with scenarios {
  written = lot_7.replace("iron pin", "iron pin  ").replace("297.75", "297.75\t#to a stone, #4\r")
    + "# 1.5 acres, more or less\n"
  described = """
    # Adjusted by the compass rule, in ft, from north 5000.0000, east 2000.0000
    N 12°29'52" E 310.27 # to an iron pin
    S 78°15'41" E 205.09
    S 10°05'08" W 297.73 #to a stone, #4
    N 81°34'49" W 218.16
    # Misclosure  0.0080 ft (north 0.0075, east -0.0030)
    # Precision   1:128114
    # Area  64276.5254 sq ft (1.4756 acres)

    """
  fed_back = """
    Legs        4
    Perimeter   1031.2500 ft
    Misclosure  0.0080 ft (north 0.0075, east -0.0030)
    Precision   1:128114
    Limits      0.25 ft and 1:5000

    Adjusted by the compass rule.

    Leg    Deed bearing   Deed distance  Corner north  Corner east
    Start                                   5000.0000    2000.0000
    1      N 12°29'52" E       310.2700     5302.9157    2067.1439
    2      S 78°15'41" E       205.0900     5261.1893    2267.9452
    3      S 10°05'08" W       297.7300     4968.0578    2215.8080
    4      N 81°34'49" W       218.1600     5000.0000    2000.0000

    Area  64276.5254 sq ft (1.4756 acres)

    """
  with_tool(() => {
    scenarios.write_file("lot.txt", written)
    expect run_command("lot.txt {lot_7_options} --describe") == CommandResult { stdout: described }
    expect run_command(lot_7_options, input: described) == CommandResult { stdout: fed_back }
  })
}

test "a description in meters has three places" with scenarios {
  written = "N 400.001\nE 250.001\nS 400\nW 250\n"
  expected = """
    # Adjusted by the compass rule, in m, from north 0.0000, east 0.0000
    N 00°00'00" E 400.001
    N 90°00'00" E 250.001
    S 00°00'00" E 400.000
    N 90°00'00" W 250.000
    # Misclosure  0.0014 m (north 0.0010, east 0.0010)
    # Precision   1:919240
    # Area  100000.3250 sq m (10.0000 ha)

    """
  with_tool(() => {
    expect run_command("--max-gap 0.02 --max-share 1:10000 --unit m --describe", input: written)
      == CommandResult { stdout: expected }
  })
}

test "a description's seconds carry, and its distances show all their places" with scenarios {
  written =
    "N 29°59'59.7\" E 120\nS 60°00'00.3\" E 80.5\nS 29°59'59.7\" W 120\nN 60°00'00.3\" W 80.5\n"
  expected = """
    # Adjusted by the compass rule, in ft, from north 0.0000, east 0.0000
    N 30°00'00" E 120.00
    S 60°00'00" E 80.50
    S 30°00'00" W 120.00
    N 60°00'00" W 80.50
    # Misclosure  0.0000 ft (north 0.0000, east 0.0000)
    # Precision   closes exactly
    # Area  9660.0000 sq ft (0.2218 acres)

    """
  with_tool(() => {
    expect run_command("--max-gap 0 --max-share 1:5000 --describe", input: written)
      == CommandResult { stdout: expected }
  })
}

test "a description gets another place if it would be over a limit" with scenarios {
  written = "N 100.004\nE 60\nS 50.006\nS 49.998\nW 60\n"
  expected = """
    # Adjusted by the compass rule, in ft, from north 0.0000, east 0.0000
    N 00°00'00" E 100.004
    N 90°00'00" E 60.000
    S 00°00'00" E 50.006
    S 00°00'00" E 49.998
    N 90°00'00" W 60.000
    # Misclosure  0.0000 ft (north 0.0000, east 0.0000)
    # Precision   closes exactly
    # Area  6000.2400 sq ft (0.1377 acres)

    """
  with_tool(() => {
    expect run_command("--max-gap 0.005 --max-share 1:5000 --describe", input: written)
      == CommandResult { stdout: expected }
  })
}

test "a description gets more places if it would touch itself" with scenarios {
  written = "E 100\nN 100\nW 40\nS 99.9996\nW 20\nN 99.9996\nW 40\nS 100\n"
  expected = """
    # Adjusted by the compass rule, in ft, from north 0.0000, east 0.0000
    N 90°00'00" E 100.0000
    N 00°00'00" E 100.0000
    N 90°00'00" W 40.0000
    S 00°00'00" E 99.9996
    N 90°00'00" W 20.0000
    N 00°00'00" E 99.9996
    N 90°00'00" W 40.0000
    S 00°00'00" E 100.0000
    # Misclosure  0.0000 ft (north 0.0000, east 0.0000)
    # Precision   closes exactly
    # Area  8000.0080 sq ft (0.1837 acres)

    """
  with_tool(() => {
    expect run_command("{usual_limits} --describe", input: written)
      == CommandResult { stdout: expected }
  })
}

test "a description gets another place if neighboring calls would be opposite" with scenarios {
  written = "N 100\nE 50.004\nN 0 0 0.3 E 20\nS 0 0 0.3 E 20\nE 50.004\nS 100\nW 100.008\n"
  expected = """
    # Adjusted by the compass rule, in ft, from north 0.0000, east 0.0000
    N 00°00'00" E 100.000
    N 90°00'00" E 50.004
    N 00°00'00.3" E 20.000
    S 00°00'00.3" E 20.000
    N 90°00'00" E 50.004
    S 00°00'00" E 100.000
    N 90°00'00" W 100.008
    # Misclosure  0.0001 ft (north 0.0000, east 0.0001)
    # Precision   1:7563317
    # Area  10000.8032 sq ft (0.2296 acres)

    """
  with_tool(() => {
    expect run_command("{usual_limits} --describe", input: written)
      == CommandResult { stdout: expected }
  })
}

test "there's no description if four more places aren't enough" with scenarios {
  written = "E 100\nN 100\nW 40\nS 99.9999996\nW 20\nN 99.9999996\nW 40\nS 100\n"
  stderr = "traverse: no rounded calls meet the limits and stay simple\n"
  with_tool(() => {
    expect run_command("{usual_limits} --describe", input: written)
      == CommandResult { exit_code: 5, stderr }
  })
}

test "a deed that's over its limits gets its report, and no description" with scenarios {
  written = "N 100\nE 100\nS 101\nW 100\n"
  expected = """
    Legs        4
    Perimeter   401.0000 ft
    Misclosure  1.0000 ft (north -1.0000, east 0.0000)
    Precision   1:401
    Limits      0.1 ft and 1:5000

    Not adjusted: the misclosure is too large, so there are no corners or area.
      The gap of 1 ft is over the limit of 0.1 ft.
      The gap is more than 1:5000 of the perimeter.

    """
  with_tool(() => {
    expect run_command("{usual_limits} --describe", input: written)
      == CommandResult { exit_code: 1, stdout: expected }
  })
}

test "any refusal is the same with --describe, even if rounding would mend the deed"
    with scenarios {
  (legs, exit_code) = each(
    ("N 100.001; E 100; S 100; W 100", 1),
    ("N 100; E 100; S 100; W 100.0001; N 91 E 1", 2),
    ("N 100; S 100", 2),
    ("N 130; S 30; E 50; S 100; W 50", 3),
  )
  input = deed_of(legs)
  with_tool(() => {
    refusal = run_command("--max-gap 0 --max-share 1:1", input: input)
    expect refusal.exit_code == exit_code
    expect run_command("--max-gap 0 --max-share 1:1 --describe", input: input) == refusal
  })
}
