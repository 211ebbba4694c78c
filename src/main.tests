// These tests run the real main on a simulated machine.
import server/scenarios { CommandResult, run_command, start_command }

const lot = """
  # Lot 7
  N 300.03
  N 90 E 200
  S 00°00'00" W 299.97
  West 200
  """

fn with_tool(scene: fn()) {
  scenarios.run(main, autostart: false, files: [("lot", lot)], scene)
}

fn input_error(message: Str) -> CommandResult {
  CommandResult { exit_code: 2, stderr: "traverse: {message}\n" }
}

test "a deed comes from a file or standard input" with scenarios {
  with_tool(() => {
    expect run_command("lot") == CommandResult { stdout: "Legs  4\nPerimeter  1000.000000000\n" }
    expect run_command("", input: lot) == run_command("lot")
    expect run_command("-", input: lot) == run_command("lot")
  })
}

test "input that can't be read is refused" with scenarios {
  with_tool(() => {
    expect run_command("x") == input_error(`"x": no such file or folder`)
    expect run_command("", input: "N 1\n\nN 91 E 1")
      == input_error("line 3: a bearing can't be more than 90 degrees")
    expect run_command("", input: "") == input_error("a boundary needs at least 3 legs")
    scenarios.write_file("latin", [0x4e, 0xb0])
    expect run_command("latin") == input_error("the deed isn't UTF-8 text")
  })
}

test "a reader that goes away ends the tool with 141" with scenarios {
  with_tool(() => {
    process = start_command("lot")
    process.close_output()
    expect process.wait_for_exit(1m) == 141
  })
}
