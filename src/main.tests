// These tests run the real main on a simulated machine.
import csv
import server/scenarios { CommandResult, run_command, start_command }
import ./commands { output_for, result_for }
import ./days { Day }
import ./papers { Paper, Scan, csv_of, day, edition_columns, pages_to, run_of }

const week = """
  date,volume,issue,page
  1900-01-01,1,1,1
  1900-01-02,1,2,1
  1900-01-04,1,4,1
  """

fn with_tool(scene: fn()) {
  scenarios.run(main, autostart: false, files: [("in", week)], scene)
}

fn refusal(message: Str) -> CommandResult {
  CommandResult { exit_code: 2, stderr: "missing-issues: {message}\n" }
}

test "the listing comes from a file or from standard input" with scenarios {
  with_tool(() => {
    from_file = run_command("in")
    expect from_file.exit_code == 0 and from_file.stdout.contains("3 regular issues")
    expect run_command("", input: week) == from_file
    expect run_command("-", input: week) == from_file
  })
}

test "input that can't be used is refused" with scenarios {
  with_tool(() => {
    expect run_command("x") == refusal(`"x": no such file or folder`)
    expect run_command("", input: [0xff]) == refusal("the listing isn't UTF-8 text")
    expect run_command("", input: "{week}\n1900-01-05,1,5,iv")
      == refusal(`line 5: page "iv" isn't a number from 1 to 999,999,999`)
  })
}

test "a reader that goes away ends the tool with 141" with scenarios {
  with_tool(() => {
    process = start_command("in")
    process.close_output()
    expect process.wait_for_exit(1m) == 141
  })
}

test "the report has what was learned, and each finding with its evidence" with scenarios {
  with_tool(() => {
    expect run_command("in").stdout == """
      3 regular issues and 0 supplements scanned, 1 issue lost.

      Publishing days
        1900-01-01 to 1900-01-04  Mon Tue Wed Thu

      Numbering
        no regular new volume or restart was seen

      Gaps (1)
        1900-01-03  1 issue lost: vol. 1 no. 3 [likely]
            - vol. 1 no. 2 of Tue 1900-01-02 (line 3) is followed by vol. 1 no. 4 of Thu 1900-01-04 (line 4)
            - the paper (Mon Tue Wed Thu) was due on Wed 1900-01-03

      """
  })
}

test "--csv has a row for each finding, and --all adds the routine ones" with scenarios {
  input = "{week}\n1900-01-08,1,5,1\n1900-01-10,1,6,1"
  with_tool(() => {
    cells = csv.rows(run_command("--csv --all", input: input).stdout, ',')
    expect cells.map(row => row[..4].join(" ")) == [
      "kind date confidence lost",
      "gap 1900-01-03 likely 1",
      "skipped_date 1900-01-09 likely 0",
    ]
    expect csv.rows(run_command("--csv", input: input).stdout, ',') == cells[..2]
    expect run_command("", input: input).stdout
      .ends_with("Skipped dates (1): use --all to list them\n")
    expect run_command("--all", input: input).stdout.contains("1900-01-09  1 day off")
  })
}

test "a cell of the listing can't drive a terminal or run as a formula" with scenarios {
  input = "{week}\n=\u{1b}[2J,1,3,1"
  with_tool(() => {
    expect run_command("", input: input).stdout.contains("  =\u{fffd}[2J  vol. 1 no. 3 should be")
    expect run_command("--csv", input: input).stdout.contains("'=\u{fffd}[2J")
  })
}

test "--sunday works with --all and standard input" with scenarios {
  input = "{week}\n1900-01-07,9,1,1\n1900-01-14,9,2,1\n1900-01-28,9,3,1\n1900-02-04,9,4,1"
  with_tool(() => {
    expect run_command("--sunday", input: input).stdout.contains("use --all to list them")
    expect run_command("--sunday --all --csv -", input: input).stdout
      .lines()[1]
      .starts_with("skipped_date,1900-01-21,")
    expect run_command("--sunday --all", input: input).stdout.contains("1900-01-21  1 day off")
  })
}

test "a volume that isn't a number is refused" with scenarios {
  rows: List<Text> = ["1900-01-06,1,1,1,", "1900-01-13,1,2,1,", "1900-01-20,XII,3,1,"]
  expect result_for(csv_of(rows), "listing.csv")
    == refusal(`line 4: volume "XII" isn't a number from 0 to 999,999,999`)
}

test "a fortnightly's gap names the supplement of its day, in a listing with semicolons"
    with scenarios {
  var paper = Paper(List.filled_by(26, n => Day(day("1900-01-06") + 14 * n))).front_pages()
  paper.on("1900-05-26").kind = "supplement"
  rows = paper.rows().map(row => row.replace(",11,", ",Farm,").replace(",", ";"))
  expect output_for(csv_of(rows, "Date;Volume;Issue;Page;Kind"), "listing.csv") == """
    25 regular issues and 1 supplement scanned, 1 issue lost.

    Publishing days
      1900-01-06 to 1900-12-22  every other Sat

    Numbering
      no regular new volume or restart was seen

    Gaps (1)
      1900-05-26  1 issue lost: vol. 1 no. 11 [likely]
          - vol. 1 no. 10 of Sat 1900-05-12 (line 11) is followed by vol. 1 no. 12 of Sat 1900-06-09 (line 13)
          - the paper (every other Sat) was due on Sat 1900-05-26
          - supplement Farm of Sat 1900-05-26 (line 12) was scanned, but no regular issue of that day

    """
}

test "a monthly's lost issue could be of any day between its neighbors" with scenarios {
  due = List.filled_by(36, n => day("{1900 + n / 12}-{(n % 12 + 1).zero_pad(2)}-01"))
  var paper = Paper(due, :continuous).front_pages()
  paper.lose("1900-06-01")
  expect output_for(paper.csv(), "listing.csv") == """
    35 regular issues and 0 supplements scanned, 1 issue lost.

    Publishing days
      1900-01-01 to 1902-12-01  no fixed weekday

    Numbering
      1901-01-01 to 1902-01-01  the numbers carry on into each new volume (2 times)

    Gaps (1)
      1900-05-02  1 issue lost: vol. 1 no. 6 [likely]
          - vol. 1 no. 5 of Tue 1900-05-01 (line 6) is followed by vol. 1 no. 7 of Sun 1900-07-01 (line 7)
          - with no fixed weekday, it could be any day from Wed 1900-05-02 to Sat 1900-06-30

    """
}

test "--all lists a misprint, an unnumbered issue and an extra" with scenarios {
  due = run_of("Sat", "1900-01-01", "1900-06-30") + [day("1900-05-23")]
  var paper = Paper(due.sorted()).front_pages()
  paper.on("1900-02-10").number = 60
  paper.on("1900-03-24").number = none
  expect output_for(paper.csv(), "--all listing.csv") == """
    27 regular issues and 0 supplements scanned, 0 issues lost.

    Publishing days
      1900-01-06 to 1900-06-30  Sat

    Numbering
      no regular new volume or restart was seen

    Misprinted numbers (1)
      1900-02-10  vol. 1 no. 60 should be vol. 1 no. 6 [likely]
          - it comes after vol. 1 no. 5 of Sat 1900-02-03 (line 6)
          - it comes before vol. 1 no. 7 of Sat 1900-02-17 (line 8)
          - its date, Sat 1900-02-10 (line 7), is a publishing day

    Unnumbered issues (1)
      1900-03-24  an unnumbered issue should be vol. 1 no. 12 [likely]
          - it comes after vol. 1 no. 11 of Sat 1900-03-17 (line 12)
          - it comes before vol. 1 no. 13 of Sat 1900-03-31 (line 14)
          - its date, Sat 1900-03-24 (line 13), is a publishing day

    Extra issues (1)
      1900-05-23  vol. 1 no. 21 appeared outside the usual rhythm [likely]
          - it comes after vol. 1 no. 20 of Sat 1900-05-19 (line 21)
          - it comes before vol. 1 no. 22 of Sat 1900-05-26 (line 23)
          - no ordinary publishing day is free for it (line 22)

    """
}

test "a swapped date, a misnumbered page and a second scan lose no issue" with scenarios {
  var paper = Paper(run_of("Sat", "1900-01-01", "1900-04-21"))
  paper.on("1900-03-10").date = "1900-10-03"
  paper.scans.push(Scan { ..paper.on("1900-03-31"), date: "1900-04-04" })
  listing = paper.csv().replace("1900-02-03,1,5,2", "1900-02-03,1,50,2")
  expect output_for(listing, "listing.csv") == """
    17 regular issues and 0 supplements scanned, 0 issues lost.

    Publishing days
      1900-01-06 to 1900-04-21  Sat

    Numbering
      no regular new volume or restart was seen

    Doubtful dates (1)
      1900-10-03  vol. 1 no. 10 should be dated 1900-03-10 [likely]
          - Wed 1900-10-03 (line 38) isn't a publishing day
          - by its number it comes after vol. 1 no. 9 of Sat 1900-03-03 (line 34)
          - by its number it comes before vol. 1 no. 11 of Sat 1900-03-17 (line 42)
          - Sat 1900-03-10 is a publishing day with no other issue
          - the two dates have the day and the month swapped

    Misprinted numbers (1)
      1900-02-03  page 2 of vol. 1 no. 50 should be in vol. 1 no. 5 [likely]
          - the listing has only page 2 under this date and number (line 19)
          - vol. 1 no. 5 of Sat 1900-02-03 (line 18) has no other page 2

    Issues that fit nowhere (1)
      1900-04-04  vol. 1 no. 13 fits nowhere in the sequence [possible]
          - Wed 1900-04-04 (line 66) isn't a publishing day
          - by its date it comes after vol. 1 no. 13 of Sat 1900-03-31 (line 50)
          - by its date it comes before vol. 1 no. 14 of Sat 1900-04-07 (line 54)
          - it may be a second scan of, or an unmarked supplement to, vol. 1 no. 13 of Sat 1900-03-31 (line 50)

    """
}

test "a loss beside Good Friday leaves out that usual holiday" with scenarios {
  good_fridays = ["1900-04-13", "1901-04-05", "1902-03-28"].map(date => day(date))
  due = run_of("Fri", "1900-01-01", "1902-05-30").filter(it => not good_fridays.has(it))
  var paper = Paper(due, :continuous).without_volumes().front_pages()
  paper.lose("1902-04-04")
  expect output_for(paper.csv(), "listing.csv") == """
    122 regular issues and 0 supplements scanned, 1 issue lost.

    Publishing days
      1900-01-05 to 1902-05-30  Fri

    Numbering
      no regular new volume or restart was seen

    Gaps (1)
      1902-04-04  1 issue lost: no. 115 [likely]
          - no. 114 of Fri 1902-03-21 (line 115) is followed by no. 116 of Fri 1902-04-11 (line 116)
          - the paper (Fri) was due on Fri 1902-04-04
          - that leaves out 1 usual holiday

    Skipped dates (2): use --all to list them

    """
}

// A two-page weekly that has lost an issue and a page, and has a formula for one date.
fn weekly_with_a_formula() -> Paper {
  var paper = Paper(run_of("Sat", "1900-01-01", "1900-03-24"))
  for edit scan in paper.scans { scan.pages = pages_to(2) }
  paper.lose("1900-01-20")
  paper.on("1900-02-10").pages = [2]
  paper.on("1900-03-03").date = "=1+1"
  paper
}

test "with no edition column, --csv quotes all of a row that has several reasons" with scenarios {
  expect output_for(weekly_with_a_formula().csv(), "--csv listing.csv") == """
    kind,date,confidence,lost,summary,evidence
    "gap","1900-01-20","likely","1","1 issue lost: vol. 1 no. 3","vol. 1 no. 2 of Sat 1900-01-13 (line 4) is followed by vol. 1 no. 4 of Sat 1900-01-27 (line 6); the paper (Sat) was due on Sat 1900-01-20"
    missing_pages,1900-02-10,likely,0,vol. 1 no. 6 lacks page 1,the listing has page 2 (from line 10)
    "doubtful_date","'=1+1","possible","0","vol. 1 no. 9 should be dated 1900-03-03",\"\"\"'=1+1"" (line 15) isn't a date; by its number it comes after vol. 1 no. 8 of Sat 1900-02-24 (line 13); by its number it comes before vol. 1 no. 10 of Sat 1900-03-10 (line 17); Sat 1900-03-03 is a publishing day with no other issue; the two dates don't look alike"

    """
}

test "with an edition column, --csv quotes all of a row only for a formula" with scenarios {
  listing = csv_of(weekly_with_a_formula().rows_as("Weekly"), edition_columns)
  expect output_for(listing, "--csv listing.csv") == """
    kind,date,confidence,lost,summary,evidence,edition
    gap,1900-01-20,likely,1,1 issue lost: vol. 1 no. 3,vol. 1 no. 2 of Sat 1900-01-13 (line 4) is followed by vol. 1 no. 4 of Sat 1900-01-27 (line 6); the paper (Sat) was due on Sat 1900-01-20,weekly
    missing_pages,1900-02-10,likely,0,vol. 1 no. 6 lacks page 1,the listing has page 2 (from line 10),weekly
    "doubtful_date","'=1+1","possible","0","vol. 1 no. 9 should be dated 1900-03-03",\"\"\"'=1+1"" (line 15) isn't a date; by its number it comes after vol. 1 no. 8 of Sat 1900-02-24 (line 13); by its number it comes before vol. 1 no. 10 of Sat 1900-03-10 (line 17); Sat 1900-03-03 is a publishing day with no other issue; the two dates don't look alike","weekly"

    """
}
