// Dates beyond an end of the listing, in a paper with no volumes to show that they're wrong.
import ./days { date_of }
import ./papers { Numbering, Paper, Scan, day, run_of, six_days }

fn daily_to(last: Str, numbering: Numbering = :no_volumes) -> Paper {
  Paper(run_of(six_days, "1900-01-01", last), numbering).front_pages()
}

test "a date in the year after the listing doesn't lose that year's first issues" {
  var paper = daily_to("1902-12-31")
  paper.on("1902-02-25").date = "1903-02-25"
  expect paper.report() == """
    939 regular issues and 0 supplements scanned, 0 issues lost.

    Publishing days
      1900-01-01 to 1902-12-31  Mon Tue Wed Thu Fri Sat

    Numbering
      1901-01-01 to 1902-01-01  the numbers restart on their own (2 times)

    Doubtful dates (1)
      1903-02-25  no. 48 should be dated 1902-02-25 [likely]
          - the numbering doesn't point to Wed 1903-02-25 (line 675)
          - by its number it comes after no. 47 of Mon 1902-02-24 (line 674)
          - by its number it comes before no. 49 of Wed 1902-02-26 (line 676)
          - Tue 1902-02-25 is a publishing day with no other issue
          - the two dates are one keystroke apart

    """
}

test "a first issue that's dated after the last makes no loss" {
  var paper = Paper(run_of(six_days, "1932-01-01", "1932-03-30"), :no_volumes).front_pages()
  paper.slip("1932", "1933", numbers: 3000)
  paper.on("1932-01-01").date = "9932-01-01"
  expect paper.report() == """
    77 regular issues and 0 supplements scanned, 0 issues lost.

    Publishing days
      1932-01-01 to 1932-03-30  Mon Tue Wed Thu Fri Sat

    Numbering
      no regular new volume or restart was seen

    Doubtful dates (1)
      9932-01-01  no. 3001 should be dated 1932-01-01 [likely]
          - the numbering doesn't point to Fri 9932-01-01 (line 2)
          - by its number it comes before no. 3002 of Sat 1932-01-02 (line 3)
          - Fri 1932-01-01 is a publishing day with no other issue
          - the two dates are one keystroke apart

    """
}

test "a stand-in for an unknown date makes no loss" {
  var paper = daily_to("1904-12-31", :continuous).without_volumes()
  for at, edit scan in paper.scans {
    if (at + 1) % 100 == 0 { scan.date = "9999-12-31" }
  }

  expect paper.survey().findings.map(it => it.kind) == List.filled(15, :doubtful_date)
}

test "a later issue is believed if no gap lacks it, or if those that survive with it fit none" {
  var paper = daily_to("1903-02-26")
  paper.lose("1903-01-01", "1903-02-24")
  var alone = copy paper
  alone.lose("1903-02-26")
  paper.lose("1902-02-25")
  expect alone.findings() == ["1903-01-01 47 issues lost: no. 1 to 47"]
  expect paper.findings()
    == ["1902-02-25 1 issue lost: no. 48", "1903-01-01 47 issues lost: no. 1 to 47"]
}

test "a last issue that follows a short loss in its own year is believed" {
  var paper = daily_to("1902-12-31")
  paper.lose("1901-12-31")
  paper.lose(each("1902-12-30", "1902-11-01"), "1902-12-30")
  expect paper.survey().findings.map(it => it.kind) == [:gap, :gap]
}

test "a date that's ages off makes no gap, even if its issue fills none" {
  var paper = daily_to("1902-12-31")
  paper.scans.push(Scan { ..paper.on("1901-03-01"), date: each("0001-01-01", "9999-12-31") })
  expect paper.survey().findings.map(it => it.kind) == [:unplaced]
}

type Year = Int where 0 <= it <= 2
type Place = Int where 0 <= it <= 14

table Stray       | year: Str {
  year_before     | "1899"
  year_after      | "1903"
  two_years_after | "1904"
  decades_before  | "1852"
  decades_after   | "1992"
  ages_after      | "9902"
  stand_in        | "9999"
}

test "whichever issues are dated beyond the listing, each is one doubtful date and no more" (
  is_daily: Bool,
  restarts: Bool,
  strays: [(Year, Place, Stray); 3],
) {
  due = run_of(if is_daily { six_days } else { "Sat" }, "1900-01-01", "1902-12-31")
  var paper = Paper(due, if restarts { :no_volumes } else { :continuous }).without_volumes()
  var expected = List<Text>()

  // Each has its own number. One from the turn of a year could be a true issue of the next.
  for n, (year, place, stray) in strays {
    start = due.partition_point(it => it < day("{1900 + year}-01-01"))
    at = start + (4 + 15 * n + place) * if is_daily { 6 } else { 1 }
    date = "{date_of(due[at])}"
    paper.scans[at].date = "{stray.year}{if stray is :stand_in { "-12-31" } else { date[4..] }}"
    expected.push("should be dated {date}")
  }

  expect paper.survey().findings.map(it => copy it.summary.last_bytes(26)).sorted()
    == expected.sorted()
}

test "months of true issues are believed, though another year has lost the same months" {
  var paper = Paper(run_of("{six_days} Sun", "1900-01-01", "1902-12-31"), :no_volumes).front_pages()
  paper.lose("1900-03-01", "1900-08-31")
  paper.lose("1901-01-01", "1901-06-30")
  expect paper.survey().findings.all(it => it.kind is :gap)
}

test "a month under the year after the listing isn't believed, since some of it falls on Sundays" {
  var paper = daily_to("1902-12-31")
  for edit scan in paper.scans { scan.date = scan.date.replace("1902-02", "1903-02") }
  expect paper.survey().findings.map(it => it.kind) == List.filled(24, :doubtful_date)
}

// This holds a limit in README.md to what the program does. The answer is wrong, so drop the test
// and the limit if it's mended.
test "limit: a second scan that's dated after the listing can be a later issue, with false losses" {
  var paper = daily_to("1902-12-31")
  paper.scans.push(Scan { ..paper.on("1902-02-25"), date: "1903-02-25" })
  expect paper.findings() == ["1903-01-01 47 issues lost: no. 1 to 47"]
}
