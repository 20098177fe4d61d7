// Empty days beside an issue whose number the program supplied, since it's blank or misprinted.
import ./days { Day }
import ./papers { Numbering, Paper, daily, run_of }
import ./report

test "one unread number at the end of a volume doesn't turn lost issues into days off" {
  var paper = Paper(run_of("Sat", "1900-01-01", "1902-12-31")).front_pages()
  paper.lose("1901-10-01", "1901-12-27")
  paper.on("1901-12-28").number = none
  expect report.of_survey(paper.survey(), false) == """
    144 regular issues and 0 supplements scanned, 0 issues lost.

    Publishing days
      1900-01-06 to 1902-12-27  Sat

    Numbering
      1901-01-05 to 1902-01-04  the numbers restart with each volume (2 times)

    Gaps (1)
      1901-10-05  up to 12 issues may be lost after vol. 2 no. 39 [possible]
          - vol. 2 no. 39 of Sat 1901-09-28 (line 92) is followed by an unnumbered issue of Sat 1901-12-28 (line 93)
          - the paper (Sat) was due on 12 days from Sat 1901-10-05 to Sat 1901-12-21
          - no printed number shows whether the paper appeared

    Unnumbered issues (1): use --all to list them

    """
}

test "a misprint at the end of a volume leaves a possible gap before it, less usual holidays" {
  var paper = daily(["12-25"])
  paper.lose("1901-10-01", "1901-12-30")
  paper.on("1901-12-31").number = 813
  expect paper.details(:gap) == [
    "1901-10-01 up to 77 issues may be lost after vol. 2 no. 234?",
    "vol. 2 no. 234 of Mon 1901-09-30 (line 2182) is followed by vol. 2 no. 813 of Tue 1901-12-31 (line 2186)",
    "the paper (Mon Tue Wed Thu Fri Sat) was due on 77 days from Tue 1901-10-01 to Mon 1901-12-30",
    "no printed number shows whether the paper appeared",
  ]
}

test "an unread number at either end of the listing doesn't turn lost issues into days off" {
  var paper = daily()
  paper.lose("1900-01-02", "1900-01-31")
  paper.lose("1903-10-01", "1903-12-30")
  for date in ["1900-01-01", "1903-12-31"] { paper.on(date).number = none }
  expect paper.findings() == [
    "1900-01-02 up to 26 issues may be lost after an unnumbered issue?",
    "1903-10-01 up to 78 issues may be lost after vol. 4 no. 234?",
  ]
}

test "a whole volume of unread numbers doesn't turn lost issues into days off" {
  var paper = daily()
  paper.lose("1901-03-01", "1901-03-31")
  for edit scan in paper.scans {
    if scan.volume == 2 { scan.number = none }
  }

  expect paper.findings() == ["1901-03-01 up to 26 issues may be lost after an unnumbered issue?"]
}

const saturdays: List<Day> = run_of("Sat", "1900-01-01", "1903-12-31")

type Weeks = Int where 1 <= it <= 30
type Few = Int where 0 <= it <= 3
type Site = start_of_listing | end_of_volume | start_of_volume | mid_volume | end_of_listing

// The position of the first of `length` issues in a row.
fn Site.start(self, length: Int) -> Int {
  match self {
    :start_of_listing => 0
    :end_of_volume => 104 - length
    :start_of_volume => 104
    :mid_volume => 60
    :end_of_listing => saturdays.size - length
  }
}

// Spoils the numbers from position `from` up to `to`. No two misprints agree with each other.
fn Paper.spoil(edit self, from: Int, to: Int, is_misprint: Bool) {
  for at in from..to {
    @scans[at].number = if is_misprint { 1000 * (at + 1) } else { none }
  }
}

test "whichever numbers are spoiled beside a loss, its days are in a gap, and no page is missing" (
  numbering: Numbering,
  pages_run_on: Bool,
  site: Site,
  lost: Weeks,
  spoiled: (Few, Few),
  is_misprint: Bool,
) {
  var paper = Paper(saturdays, numbering)
  if pages_run_on { paper.run_pages_on() }

  // Nothing is reported before the first issue or after the last, so one is left on each side.
  (before, after) = (max(spoiled.0, 1), max(spoiled.1, 1))
  from = site.start(before + lost + after) + before
  paper.spoil(from - spoiled.0, from + lost + spoiled.1, is_misprint)
  paper.scans.remove_range(from, from + lost)

  survey = paper.survey()
  expect survey.findings.flat_map(it => it.days_due) == saturdays[from..from + lost]
  expect papers.named_pages(survey) == []
}

test "days off beside spoiled numbers are still days off, where printed numbers span them" (
  numbering: Numbering,
  opens_volume: Bool,
  off: Weeks,
  spoiled: (Few, Few),
  is_misprint: Bool,
) {
  from = if opens_volume { 52 + max(spoiled.0, 1) } else { 60 }
  var paper = Paper(saturdays[..from] + saturdays[from + off..], numbering)
  paper.spoil(from - spoiled.0, from + spoiled.1, is_misprint)
  expect paper.survey().findings.all(it => it.kind is not :gap)
}
