// Issues with no real date, which only the gaps can place.
import ./finding { Finding }
import ./papers { Numbering, Paper, Scan, run_of, yearly_weekly }

test "an undated issue fills the one gap that lacks its number, though other years hold it" {
  var paper = yearly_weekly("1901-03-23")
  paper.on("1901-02-16").date = "unknown"
  expect paper.report() == """
    64 regular issues and 0 supplements scanned, 0 issues lost.

    Publishing days
      1900-01-06 to 1901-03-23  Sat

    Numbering
      1901-01-05 to 1901-01-05  the numbers restart on their own (1 time)

    Doubtful dates (1)
      unknown  no. 7 should be dated 1901-02-16 [possible]
          - "unknown" (line 60) isn't a date
          - by its number it comes after no. 6 of Sat 1901-02-09 (line 59)
          - by its number it comes before no. 8 of Sat 1901-02-23 (line 61)
          - Sat 1901-02-16 is a publishing day with no other issue
          - the two dates don't look alike

    """
}

test "if two gaps lack an undated issue's number, it fits nowhere and both stand" {
  var paper = yearly_weekly("1901-03-23")
  paper.on("1901-02-16").date = "unknown"
  paper.lose("1900-02-17")
  expect paper.report() == """
    63 regular issues and 0 supplements scanned, 2 issues lost.

    Publishing days
      1900-01-06 to 1901-03-23  Sat

    Numbering
      1901-01-05 to 1901-01-05  the numbers restart on their own (1 time)

    Gaps (2)
      1900-02-17  1 issue lost: no. 7 [likely]
          - no. 6 of Sat 1900-02-10 (line 7) is followed by no. 8 of Sat 1900-02-24 (line 8)
          - the paper (Sat) was due on Sat 1900-02-17
      1901-02-16  1 issue lost: no. 7 [likely]
          - no. 6 of Sat 1901-02-09 (line 58) is followed by no. 8 of Sat 1901-02-23 (line 60)
          - the paper (Sat) was due on Sat 1901-02-16

    Issues that fit nowhere (1)
      unknown  no. 7 fits nowhere in the sequence [possible]
          - "unknown" (line 59) isn't a date

    """
}

// What became of the issue that has the same place in another year.
type Twin = held | lost | lost_with_its_year | unnumbered | in_wrong_century

type Week = Int where 0 <= it <= 51

fn Paper.inflict(edit self, twin: Twin, date: Str) {
  match twin {
    :held => {}
    :lost => @lose(date)
    :lost_with_its_year => @lose("{date[..4]}-01-01", "{date[..4]}-12-31")
    :unnumbered => @on(date).number = none
    :in_wrong_century => @on(date).date = "18{date[2..]}"
  }
}

test "an undated issue fills its own gap, unless another could be its place, and hides no loss" (
  numbering: Numbering,
  turns_in: Week,
  place: Week,
  is_blank: Bool,
  twins: [Twin; 2],
) {
  set_time_limit(120s)
  var paper = Paper(run_of("Sat", "1900-01-01", "1906-12-31"), numbering)
  starts = ["1901", "1903", "1905"].map(year => paper.scans.partition_point(it => it.date < year))
  paper.postpone(turns_in)
  dates = starts.map(start => paper.scans[start + place].date)
  paper.inflict(twins[0], dates[0])
  paper.inflict(twins[1], dates[2])

  // Its gaps must be those of the paper that has it under its true date, or else hasn't got it.
  var undated = copy paper
  typed = if is_blank { "" } else { "unknown" }
  undated.on(dates[1]).date = typed
  has_rival = numbering is :no_volumes and twins.any(it => it is :lost | :lost_with_its_year)
  if has_rival { paper.lose(dates[1]) }
  found = undated.survey().findings
  expect gaps_among(found) == gaps_among(paper.survey().findings)

  [own] = found.filter(it => it.date == typed) else panic("it's reported once")
  expect own.confidence is :possible
  expect own.summary.ends_with(if has_rival { "in the sequence" } else { "be dated {dates[1]}" })
}

fn gaps_among(findings: [Finding]) -> List<Text> {
  findings.filter(it => it.kind is :gap).map(it => "{it.date} {it.summary}")
}

test "a gap that's only possible, or has a slip, may be an undated issue's too" {
  var at_restart = yearly_weekly("1903-03-28"), at_slip = yearly_weekly("1903-03-28")
  at_restart.on("1901-12-28").date = "unknown"
  at_slip.on("1901-02-16").date = "unknown"
  at_slip.slip("1901-02-23", "1901-12-31", 1)
  expect at_restart.findings() == ["unknown no. 52 should be dated 1901-12-28?"]
  expect at_slip.findings()[0] == "unknown no. 7 should be dated 1901-02-16?"

  at_restart.lose("1902-12-27")
  at_slip.lose("1902-02-15")
  expect each(at_restart, at_slip)
      .survey().findings
      .filter(it => it.kind is not :slip)
      .map(it => it.kind)
    == [:gap, :gap, :unplaced]
}

test "an undated issue can be all that's left of a lost year" {
  var paper = yearly_weekly("1902-12-31")
  paper.on("1901-02-16").date = "unknown"
  paper.lose("1901-01-01", "1901-12-31")
  expect paper.findings() == [
    "1901-01-05 6 issues lost: no. 1 to 6",
    "1901-02-23 up to 45 issues may be lost after no. 7?",
    "unknown no. 7 should be dated 1901-02-16?",
  ]
}

test "the two gaps at one restart can both lack an undated issue's number" {
  var paper = yearly_weekly("1903-12-31")
  paper.lose("1901-04-01", "1902-05-20")
  (number, is_lacked_twice) = each((7, false), (16, true), (30, false))
  paper.scans.push(Scan { date: "unknown", volume: none, number, pages: [1] })
  expect paper.survey().findings.last()?.kind
    == if is_lacked_twice { :unplaced } else { :doubtful_date }
}

test "days off are no gap for an undated issue, however many there are" {
  due = run_of("Sat", "1900-01-01", "1901-05-18") + run_of("Sat", "1901-12-07", "1902-12-31")
  var paper = Paper(due, :no_volumes)
  paper.on("1902-02-01").date = "unknown"
  expect paper.findings() == ["unknown no. 5 should be dated 1902-02-01?"]

  paper.scans.push(Scan { ..paper.on("1902-02-08"), date: "unknown" })
  expect paper.findings().last() == "unknown no. 6 fits nowhere in the sequence?"
}

test "a date that isn't real still chooses between gaps, unless it looks as much like both" {
  var paper = yearly_weekly("1907-03-30")
  paper.lose("1901-02-16")
  var legible = copy paper
  legible.on("1907-02-16").date = "1907-02-??"
  paper.on("1907-02-16").date = "19??-02-16"
  expect legible.findings()
    == ["1901-02-16 1 issue lost: no. 7", "1907-02-?? no. 7 should be dated 1907-02-16"]
  expect paper.survey().findings.map(it => it.kind) == [:gap, :gap, :unplaced]
}

test "an undated second scan doesn't take the place of an issue whose number wasn't read" {
  var paper = yearly_weekly("1901-12-31")
  paper.scans.push(Scan { ..paper.on("1900-02-17"), date: "" })
  paper.on("1901-02-16").number = none
  expect paper.findings() == [" no. 7 fits nowhere in the sequence?"]
}
