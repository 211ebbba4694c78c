// These tests run the real main on a simulated machine, and cover its input and output streams.
// Each other subject has a file in command/, which shares the deeds and limits that are here.
import server/scenarios { run_command, start_command }

// The machine also has this in a file of the same name.
pub const rectangle = """
  # A rectangle
  N 300.03
  N 90 E 199.96
  S 00°00'00" W 299.97
  West 200.04
  """

// The rectangle's gap is exactly on both of these.
pub const tight_limits = "--max-gap 0.1 --max-share 1:10000"

// The example in README.md.
pub const lot_7 = """
  # Lot 7
  N 12°30'00" E  310.25   # to an iron pin
  S 78 15 30 E   205.10

  S 10-05 W      297.75
  N 81 35 W      218.15

  """

pub const lot_7_options = "--max-gap 0.25 --max-share 1:5000 --north 5000 --east 2000"

pub const usual_limits = "--max-gap 0.1 --max-share 1:5000"

pub fn with_tool(scene: fn()) {
  scenarios.run(main, autostart: false, files: [("rectangle", rectangle)], scene)
}

test "a deed comes from a file or standard input" with scenarios {
  with_tool(() => {
    expect run_command(tight_limits, input: rectangle) == run_command("rectangle {tight_limits}")
    expect run_command("- {tight_limits}", input: rectangle)
      == run_command("rectangle {tight_limits}")
  })
}

test "a reader that goes away ends the tool with 141" with scenarios {
  with_tool(() => {
    process = start_command("rectangle {tight_limits}")
    process.close_output()
    expect process.wait_for_exit(1m) == 141
  })
}

test "a description whose reader goes away exits with 4" with scenarios {
  with_tool(() => {
    process = start_command("rectangle {tight_limits} --describe")
    process.close_output()
    expect process.wait_for_exit(1m) == 4
  })
}
