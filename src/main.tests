// These tests run the real main on a simulated machine.
import csv
import server/scenarios { CommandResult, run_command, start_command }

const week = """
  date,volume,issue,page
  1900-01-01,1,1,1
  1900-01-02,1,2,1
  1900-01-04,1,4,1
  """

fn with_tool(scene: fn()) {
  scenarios.run(main, autostart: false, files: [("in", week)], scene)
}

fn refusal(message: Str) -> CommandResult {
  CommandResult { exit_code: 2, stderr: "missing-issues: {message}\n" }
}

test "the listing comes from a file or from standard input" with scenarios {
  with_tool(() => {
    from_file = run_command("in")
    expect from_file.exit_code == 0 and from_file.stdout.contains("3 regular issues")
    expect run_command("", input: week) == from_file
    expect run_command("-", input: week) == from_file
  })
}

test "input that can't be used is refused" with scenarios {
  with_tool(() => {
    expect run_command("x") == refusal(`"x": no such file or folder`)
    expect run_command("", input: [0xff]) == refusal("the listing isn't UTF-8 text")
    expect run_command("", input: "{week}\n1900-01-05,1,5,iv")
      == refusal(`line 5: page "iv" isn't a number from 1 to 999,999,999`)
  })
}

test "a reader that goes away ends the tool with 141" with scenarios {
  with_tool(() => {
    process = start_command("in")
    process.close_output()
    expect process.wait_for_exit(1m) == 141
  })
}

test "the report has what was learned, and each finding with its evidence" with scenarios {
  with_tool(() => {
    expect run_command("in").stdout == """
      3 regular issues and 0 supplements scanned, 1 issue lost.

      Publishing days
        1900-01-01 to 1900-01-04  Mon Tue Wed Thu

      Numbering
        no regular new volume or restart was seen

      Gaps (1)
        1900-01-03  1 issue lost: vol. 1 no. 3 [likely]
            - vol. 1 no. 2 of Tue 1900-01-02 (line 3) is followed by vol. 1 no. 4 of Thu 1900-01-04 (line 4)
            - the paper (Mon Tue Wed Thu) was due on Wed 1900-01-03

      """
  })
}

test "--csv has a row for each finding, and --all adds the routine ones" with scenarios {
  input = "{week}\n1900-01-08,1,5,1\n1900-01-10,1,6,1"
  with_tool(() => {
    cells = csv.rows(run_command("--csv --all", input: input).stdout, ',')
    expect cells.map(row => row[..4].join(" ")) == [
      "kind date confidence lost",
      "gap 1900-01-03 likely 1",
      "skipped_date 1900-01-09 likely 0",
    ]
    expect csv.rows(run_command("--csv", input: input).stdout, ',') == cells[..2]
    expect run_command("", input: input).stdout
      .ends_with("Skipped dates (1): use --all to list them\n")
    expect run_command("--all", input: input).stdout.contains("1900-01-09  1 day off")
  })
}

test "a cell of the listing can't drive a terminal or run as a formula" with scenarios {
  input = "{week}\n=\u{1b}[2J,1,3,1"
  with_tool(() => {
    expect run_command("", input: input).stdout.contains("  =\u{fffd}[2J  vol. 1 no. 3 should be")
    expect run_command("--csv", input: input).stdout.contains("'=\u{fffd}[2J")
  })
}

test "--sunday works with --all and standard input" with scenarios {
  input = "{week}\n1900-01-07,9,1,1\n1900-01-14,9,2,1\n1900-01-28,9,3,1\n1900-02-04,9,4,1"
  with_tool(() => {
    expect run_command("--sunday", input: input).stdout.contains("use --all to list them")
    expect run_command("--sunday --all --csv -", input: input).stdout
      .lines()[1]
      .starts_with("skipped_date,1900-01-21,")
    expect run_command("--sunday --all", input: input).stdout.contains("1900-01-21  1 day off")
  })
}
