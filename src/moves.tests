import ./papers { Numbering, Paper, Scan, headlines, run_of, series_of, six_days }

// Vol. 41 no. 701 is of 1900-10-01, and the numbers carry on into vol. 42.
fn winter_daily() -> Paper {
  var paper = Paper(run_of(six_days, "1900-10-01", "1901-03-31"), :continuous)
  paper.slip("1900", "1902", numbers: 700, volumes: 40)
  paper
}

// Vol. 1 no. 1 is of 1900-10-07, and vol. 2 begins on 1901-01-06.
fn winter_sunday(numbering: Numbering = :restarting) -> Paper {
  Paper(run_of("Sun", "1900-10-01", "1901-03-31"), numbering)
}

fn lacking(take paper: Paper, first: Str, last: Str? = none) -> Paper {
  paper.lose(first, last)
  paper
}

fn findings_of(rows: [Text]) -> List<Text> { headlines(series_of(rows)) }

// The findings when these rows are listed under the daily. Each is "date,volume,issue,page".
fn with_strays(other: Paper, strays: [Str]) -> List<Text> {
  findings_of(
    winter_daily().rows_as("daily") + other.rows_as("sunday") + strays.map(row => "{row},,daily")
  )
}

fn does_move(other: Paper, stray: Str) -> Bool {
  with_strays(other, ["{stray},1"]).any(found => found.contains("is listed under"))
}

test "an issue moves only to a loss that has its volume, its number and its day" {
  other = lacking(winter_sunday(), "1900-11-04", "1900-11-11")
  expect does_move(other, each("1900-11-04,1,5", "1900-11-11,1,6", "1900-11-11,1,5-6"))
  stray = each("2,5", ",5", "1,4", "1,7", "1,6-7", "1,")
  expect not does_move(other, "1900-11-04,{stray}")
  expect not does_move(other, "{each("1900-11-05", "1900-10-28", "1900-11-18", "never")},1,5")
}

test "at a restart, only the counted issues and their days take a move" {
  other = lacking(winter_sunday(), "1900-12-30", "1901-01-06")
  expect does_move(other, "1901-01-06,2,1")
  expect not does_move(other, each("1900-12-30,1,13", "1900-12-30,2,1", "1901-01-06,1,1"))
}

test "numbers that carry on into a new volume may be lost from either" {
  other = lacking(winter_sunday(:continuous), "1900-12-30", "1901-01-06")
  expect does_move(other, each("1900-12-30,1,13", "1901-01-06,2,14"))
  expect not does_move(other, "1901-01-06,3,14")
}

test "an issue that fits its own series stays, though another lacks its like" {
  expect findings_of(
    winter_daily().rows_as("a") + lacking(winter_daily(), "1900-11-06").rows_as("b")
  ) == ["b: 1900-11-06 1 issue lost: vol. 41 no. 732"]
}

test "a moved issue is checked in its new series, with any page that was joined to it" {
  strays = ["1900-11-04,1,5,1", "1900-11-04,1,55,2", "1900-11-04,1,5,3"]
  expect with_strays(lacking(winter_sunday(), "1900-11-04", "1900-11-11"), strays) == [
    "sunday: 1900-11-11 1 issue lost: vol. 1 no. 6",
    "sunday: 1900-11-04 vol. 1 no. 5 lacks page 4",
    "sunday: 1900-11-04 vol. 1 no. 5 is listed under daily",
    "sunday: 1900-11-04 page 2 of vol. 1 no. 55 should be in vol. 1 no. 5",
  ]
}

test "two series can each hold an issue of the other" {
  rows = lacking(winter_daily(), "1900-11-06").rows_as("daily")
    + lacking(winter_sunday(), "1900-12-02").rows_as("sunday")
    + Paper { scans: [winter_daily().on("1900-11-06")] }.rows_as("sunday")
    + Paper { scans: [winter_sunday().on("1900-12-02")] }.rows_as("daily")
  expect findings_of(rows) == [
    "daily: 1900-11-06 vol. 41 no. 732 is listed under sunday",
    "sunday: 1900-12-02 vol. 1 no. 9 is listed under daily",
  ]
}

fn is_of_saturday(scan: Scan) -> Bool { days.weekday(papers.day(scan.date)) == 5 }

test "a move names the edition, and changes no rank" {
  var weekdays = winter_daily(), saturdays = winter_daily()
  weekdays.scans.retain(scan => not is_of_saturday(scan))
  saturdays.scans.retain(scan => is_of_saturday(scan))
  saturdays.scans.push(winter_sunday().on("1900-12-02"))
  var thursdays = Paper(run_of("Thu", "1900-10-01", "1901-03-21"), :no_volumes)
  thursdays.slip("1900", "1900-12-31", numbers: 100)
  rows = weekdays.rows_as("daily")
    + saturdays.rows_as("saturday")
    + thursdays.rows_as("farm")
    + lacking(winter_sunday(), "1900-12-02").rows_as("sunday")
  expect series_of(rows).map(it => (it.name, Int(it.survey.issue_count)))
    == [("daily + saturday", 156), ("farm", 25), ("sunday", 26)]
  expect findings_of(rows) == ["sunday: 1900-12-02 vol. 1 no. 9 is listed under saturday"]
}

test "a move names each edition that lists some pages of the issue" {
  var weekdays = winter_daily(), saturdays = winter_daily()
  weekdays.scans.retain(scan => not is_of_saturday(scan))
  saturdays.scans.retain(scan => is_of_saturday(scan))
  weekdays.scans.push(Scan { ..winter_sunday().on("1900-12-02"), pages: [1, 2] })
  saturdays.scans.push(Scan { ..winter_sunday().on("1900-12-02"), pages: [3, 4] })
  rows = weekdays.rows_as("daily")
    + saturdays.rows_as("saturday")
    + lacking(winter_sunday(), "1900-12-02").rows_as("sunday")
  expect findings_of(rows) == ["sunday: 1900-12-02 vol. 1 no. 9 is listed under daily + saturday"]
}

test "a supplement of no edition follows a moved issue, and one of the old edition stays" {
  rows = winter_daily().rows_as("daily")
    + lacking(winter_sunday(), "1900-12-02").rows_as("sunday")
    + [
      "1900-12-02,1,9,1,,daily",
      "1900-12-02,,Art,1,supplement,",
      "1900-12-02,,Books,1,supplement,literary",
      "1900-12-02,,Farm,1,supplement,daily",
    ]
  expect series_of(rows).map(it => it.survey.supplement_count) == [1, 2]
}

test "a moved issue survives in its new series" {
  rows = winter_daily().rows_as("daily")
    + lacking(winter_sunday(), "1900-12-02").rows_as("sunday")
    + lacking(winter_sunday(:no_volumes), "1900-12-02").rows_as("weekly")
    + ["1900-12-02,1,9,1,,daily"]
  expect series_of(rows)[2].survey.findings.flat_map(it => copy it.evidence[2..])
    == ["sunday was scanned on 1 of those days"]
}

test "strays that make a slip at the end of their series have a place, so they stay" {
  rows = lacking(winter_daily(), "1900-12-01", "1901-12-31").rows_as("daily")
    + lacking(winter_sunday(), "1900-12-02", "1900-12-09").rows_as("sunday")
    + Paper { scans: winter_sunday().scans[8..10] }.rows_as("daily")
  expect series_of(rows).map(it => it.survey.findings.map(found => (found.kind, Int(found.lost))))
    == [[(:slip, 0)], [(:gap, 2)]]
}
