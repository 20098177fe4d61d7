// These tests run the real main on a simulated machine.
import server/scenarios { CommandResult, run_command, start_command }

const week = """
  date,volume,issue,page
  1900-01-01,1,1,1
  1900-01-02,1,2,1
  1900-01-04,1,4,1
  """

fn with_tool(scene: fn()) {
  scenarios.run(main, autostart: false, files: [("in", week)], scene)
}

fn refusal(message: Str) -> CommandResult {
  CommandResult { exit_code: 2, stderr: "missing-issues: {message}\n" }
}

test "the listing comes from a file or from standard input" with scenarios {
  with_tool(() => {
    from_file = run_command("in")
    expect from_file.exit_code == 0 and from_file.stdout.contains("3 regular issues")
    expect run_command("", input: week) == from_file
    expect run_command("-", input: week) == from_file
  })
}

test "input that can't be used is refused" with scenarios {
  with_tool(() => {
    expect run_command("x") == refusal(`"x": no such file or folder`)
    expect run_command("", input: [0xff]) == refusal("the listing isn't UTF-8 text")
    expect run_command("", input: "{week}\n1900-01-05,1,5,iv")
      == refusal(`line 5: page "iv" isn't a number from 1 to 999,999,999`)
  })
}

test "a reader that goes away ends the tool with 141" with scenarios {
  with_tool(() => {
    process = start_command("in")
    process.close_output()
    expect process.wait_for_exit(1m) == 141
  })
}
