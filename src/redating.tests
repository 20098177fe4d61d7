// Issues under a mistyped date. undated.tests has those whose date gives nothing to go by.
import ./days { Day }
import ./papers { Numbering, Paper, daily, day, run_of, six_days, yearly_weekly }

test "an issue under a mistyped date isn't lost" {
  numbering = each(Numbering.all)
  var paper = daily(numbering: numbering)
  typed = each("1902-03-12", "1901-08-12", "1901-12-03", "1091-03-12", "9901-03-12", "1901-03-42")
  paper.on("1901-03-12").date = typed

  // With no volume to tell them apart, its rows are now exact copies of those of 1902's no. 61.
  if numbering == :no_volumes and typed == "1902-03-12" {
    expect paper.findings() == ["1901-03-12 1 issue lost: no. 61"]
    return
  }

  [found] = paper.findings() else panic("expected one finding, and not {paper.findings()}")
  expect found.starts_with(typed) and found.ends_with("should be dated 1901-03-12")
}

test "the evidence says what's wrong with the date, and what's right with the other" {
  var paper = daily()
  paper.on("1900-01-10").date = "1900-07-10"
  expect paper.survey().findings[0].evidence == [
    "Tue 1900-07-10 (line 34) is also the date of vol. 1 no. 164",
    "by its number it comes after vol. 1 no. 8 of Tue 1900-01-09 (line 30)",
    "by its number it comes before vol. 1 no. 10 of Thu 1900-01-11 (line 38)",
    "Wed 1900-01-10 is a publishing day with no other issue",
    "the two dates are one keystroke apart",
  ]
}

test "a date that's nothing like the true one is only possibly corrected" {
  var paper = daily()
  typed = each("1902-07-06", "unknown")
  paper.on("1901-03-12").date = typed
  expect paper.findings() == ["{typed} vol. 2 no. 61 should be dated 1901-03-12?"]
}

test "the first and last issues of the run, and of a volume, can be misdated" {
  var paper = daily()
  date = each("1900-01-01", "1900-12-31", "1901-01-01", "1903-12-31")
  paper.on(date).date = "1902{date[4..]}"
  [found] = paper.findings() else panic("expected one finding, and not {paper.findings()}")
  expect found.ends_with("should be dated {date}")
}

test "a January typed with last year's date is put back" {
  var paper = daily()
  for edit scan in paper.scans { scan.date = scan.date.replace("1902-01", "1901-01") }
  expect paper.findings().size == 27
  expect paper.findings().all(found => found.ends_with("should be dated 1902{found[4..10]}"))
}

test "a misdated issue doesn't hide the lost one whose date it has" {
  var paper = daily()
  paper.lose("1901-08-13")
  paper.on("1901-03-13").date = "1901-08-13"
  expect paper.findings() == [
    "1901-08-13 1 issue lost: vol. 2 no. 193",
    "1901-08-13 vol. 2 no. 62 should be dated 1901-03-13?",
  ]
}

test "where either the date or the number could be wrong, one issue is lost, and the doubt shows" {
  var paper = daily()
  paper.lose("1901-06-26")
  paper.slip("1901-06-07", "1901-06-07", 16)
  expect paper.findings() == [
    "1901-06-07 1 issue lost: vol. 2 no. 136",
    "1901-06-07 vol. 2 no. 152 should be dated 1901-06-26?",
  ]
}

test "a misprint doesn't hide the lost issue whose number it has" {
  var paper = daily()
  paper.lose("1900-01-29")
  paper.on("1900-03-01").number = 25
  expect paper.findings() == [
    "1900-01-29 1 issue lost: vol. 1 no. 25",
    "1900-03-01 vol. 1 no. 25 should be vol. 1 no. 52",
  ]
}

test "a date that's a day or two out is doubted, though its number is in sequence" {
  var weekly = Paper(run_of("Thu", "1900-01-01", "1900-12-31")), paper = daily()
  weekly.on("1900-03-15").date = "1900-03-13"
  expect weekly.findings() == ["1900-03-13 vol. 1 no. 11 should be dated 1900-03-15?"]

  typed = each("1900-03-14", "1900-03-16")
  paper.on("1900-03-15").date = typed
  expect paper.findings() == ["{typed} vol. 1 no. 64 should be dated 1900-03-15"]
}

test "a numbered extra isn't misdated" {
  extra = each("1900-03-04", "1900-03-05")
  paper = Paper((run_of(six_days, "1900-01-01", "1900-12-31") + [day(extra)]).sorted())
  expect paper.survey().findings.map(found => (found.kind, found.date)) == [(:extra, extra)]
}

test "an issue that was moved for a usual holiday isn't misdated" {
  due = run_of("Fri", "1900-01-01", "1903-12-31")
  good_fridays = ["1900-04-13", "1901-04-05", "1902-03-28", "1903-04-10"].map(date => day(date))
  expect Paper(due.map(it => if good_fridays.has(it) { Day(it - 1) } else { it })).findings() == []
}

test "the last issue isn't believed if it's years after the one before" {
  var paper = daily()
  paper.on("1903-12-31").date = "1930-12-31"
  expect paper.survey().findings.map(found => found.summary)
    == ["vol. 4 no. 313 should be dated 1903-12-31"]
}

test "a whole month typed outside the run is put back" {
  var paper = daily()
  month = each("1091-03", "1910-03")
  for edit scan in paper.scans { scan.date = scan.date.replace("1901-03", month) }
  expect paper.survey().findings.size == 26
  expect paper.findings().all(found => found.ends_with("should be dated 1901{found[4..10]}"))
  expect paper.survey().periods.size == 1
}

test "two dates in the wrong century don't vouch for each other" {
  var paper = Paper(run_of("Tue Fri", "1900-01-01", "1903-12-31"), :no_volumes)
  paper.on("1900-10-09").date = "1000-10-09"
  paper.on("1902-12-02").date = "1002-12-02"
  expect paper.findings() == [
    "1000-10-09 no. 81 should be dated 1900-10-09",
    "1002-12-02 no. 96 should be dated 1902-12-02",
  ]
}

test "a long run isn't moved into the gap between two dates in the wrong century" {
  days_off = [
    "1900-06-18", "1900-07-06", "1900-11-14", "1900-12-21", "1901-03-25", "1901-06-26",
    "1901-10-16",
  ]
  due = run_of(six_days, "1900-01-01", "1901-12-31")
  var paper = Paper(due.filter(it => not days_off.any(date => day(date) == it)), :no_volumes)
  paper.slip("1901-05-01", "1901-05-03", -1)
  dates = ["1900-07-25", "1901-01-28", "1901-11-22"]
  for date in dates { paper.on(date).date = "10{date[2..]}" }
  expect paper.findings()
      .filter(found => found.starts_with("10"))
      .map(found => found.last_bytes(10))
    == dates
}

test "an issue that's dated in the wrong century isn't moved in among others that are" {
  var paper = Paper(run_of(six_days, "1900-01-01", "1901-12-31"), :no_volumes)
  dates = ["1900-06-18", "1901-06-07", "1901-06-26", "1901-07-15"]
  for date in dates { paper.on(date).date = "10{date[2..]}" }
  expect paper.findings().map(found => found.last_bytes(10)) == dates
}

test "a date that's typed into the year after the run doesn't lose that year's issues" {
  var paper = daily(numbering: :no_volumes)
  paper.on("1901-09-23").date = "1904-09-23"
  expect paper.findings() == ["1904-09-23 no. 228 should be dated 1901-09-23"]
}

test "a run isn't misdated just because its two ends are lost in another year" {
  var paper = daily(numbering: :no_volumes)
  paper.slip("1900-03-02", "1900-03-09", -27)
  paper.slip("1903-02-16", "1903-12-31", -26)
  paper.lose("1903-03-02")
  paper.lose("1903-03-09")
  expect paper.survey().findings.map(found => found.kind) == [:gap, :gap, :slip, :slip]
}

test "the one survivor of several lost years is put back among them" {
  var paper = daily(numbering: :continuous)
  paper.on("1901-11-12").date = "1903-11-12"
  paper.lose("1901-01-01", "1902-12-31")
  expect paper.findings().last() == "1903-11-12 vol. 2 no. 584 should be dated 1901-11-12"
  expect paper.survey().lost_count() == 625
}

test "a run between two slips isn't moved in among many dates in the wrong century" {
  days_off = [
    "1900-04-04", "1900-12-03", "1901-01-28", "1901-04-12", "1901-05-20", "1901-09-09",
    "1901-10-16", "1901-12-11",
  ]
  due = run_of(six_days, "1900-01-01", "1901-12-31")
  var paper = Paper(due.filter(it => not days_off.any(date => day(date) == it)), :no_volumes)
  paper.slip("1900-05-30", "1900-06-01", -2)
  paper.slip("1900-06-18", "1900-06-20", -3)
  dates = [
    "1900-02-07", "1900-05-11", "1900-07-06", "1900-07-25", "1900-08-31", "1900-09-19",
    "1900-12-21", "1901-02-15", "1901-03-06", "1901-06-26", "1901-07-15", "1901-08-21",
    "1901-09-27", "1901-11-04",
  ]
  for date in dates { paper.on(date).date = "10{date[2..]}" }
  found = paper.survey().findings
  expect found.filter(it => it.kind is :doubtful_date).map(it => it.summary.last_bytes(10)) == dates
  expect found.filter(it => it.kind is not :doubtful_date | :skipped_date).map(it => it.date)
    == ["1900-05-30", "1900-06-18"]
}

// How each finding ends, whether it's likely or only possible.
fn corrected_dates(paper: Paper) -> List<Text> {
  paper.findings().map(found => copy found.trim_suffix("?").last_bytes(10))
}

test "scattered dates in the wrong century are put back, even if the first issue's is one" {
  var paper = Paper(run_of("Sat", "1900-01-01", "1904-12-31"))
  dates: List<Text> = ["1900-01-06", "1900-05-12", "1900-10-20", "1902-07-26", "1904-10-08"]
  for date in dates { paper.on(date).date = "18{date[2..]}" }
  expect paper.survey().lost_count() == 0
  expect corrected_dates(paper) == dates
}

test "the last few issues aren't believed if they're decades after the one before" {
  var paper = daily()
  dates: List<Text> = ["1903-12-26", "1903-12-28", "1903-12-29", "1903-12-30", "1903-12-31"]
  for date in dates { paper.on(date).date = "1930{date[4..]}" }
  expect corrected_dates(paper) == dates
}

type Few = Int where 0 <= it <= 4

test "whichever issues are typed in the wrong century, each is put back, and none is lost" (
  numbering: Numbering,
  is_late: Bool,
  from_start: Few,
  from_end: Few,
  others: List<u8>,
) {
  var paper = Paper(run_of("Sat", "1900-01-01", "1904-12-31"), numbering)
  chosen = List.filled_by(paper.scans.size, at => at).filter(at => {
    at < from_start
      or at >= paper.scans.size - from_end
      or others.first_items(8).any(it => 8 + it % 240 == at)
  })

  dates = chosen.map(at => paper.scans[at].date)
  for date in dates {
    paper.on(date).date = "{if is_late { 29 } else { 18 }}{date[2..]}"
  }

  expect corrected_dates(paper) == dates
}

test "a date in the wrong century that fits no gap doesn't vouch for others like it" {
  var paper = Paper(run_of("Sat", "1900-01-01", "1904-12-31"))
  paper.slip("1900-10-27", "1900-12-31", 1)
  dates: List<Text> = ["1900-03-03", "1900-05-12", "1900-10-20", "1901-07-27", "1902-07-26"]
  for date in dates { paper.on(date).date = "18{date[2..]}" }
  expect paper.survey().lost_count() == 0
  expect corrected_dates(paper)[..5] == dates
}

test "a few issues that survive from beyond lost years aren't moved up to the others" {
  var paper = daily(numbering: :no_volumes)
  paper.lose("1901-01-01", "1902-12-31")
  paper.lose("1903-01-04", "1903-12-31")
  expect paper.findings() == ["1901-01-01 up to 626 issues may be lost after no. 313?"]
}

test "of two dates that are as likely, an issue takes the one that hides no restart" {
  var paper = yearly_weekly("1904-12-31")
  paper.lose("1903-01-01", "1903-12-31")
  paper.on("1904-01-02").date = "1903-01-02"
  expect paper.findings() == [
    "1903-01-03 up to 52 issues may be lost after no. 52?",
    "1903-01-02 no. 1 should be dated 1904-01-02?",
  ]
}
