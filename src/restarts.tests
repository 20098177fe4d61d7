// Silences in which the numbers may have restarted, though they look unbroken.
import ./days { Day, date_of }
import ./finding { Finding, Kind }
import ./label { Label, Mark }
import ./papers { Numbering, Paper, Scan, day, listing_of, pages_to, run_of }
import ./placing
import ./sequence

// A weekly whose year turns in October, listed by front pages from September 1900 to March `last`.
fn october_weekly(numbering: Numbering = :restarting, last: Int = 1902) -> Paper {
  var paper = Paper(run_of("Sat", "1899-01-01", "{last}-12-31"), numbering)
  paper.postpone(39)
  paper.lose("1899", "1900-09-01")
  paper.lose("{last}-04", "9999")
  paper.front_pages()
}

test "a lost year is a possible gap, though a restart makes its numbers look unbroken" {
  var paper = october_weekly()
  paper.lose("1901-01-01", "1901-12-31")
  expect paper.report() == """
    30 regular issues and 0 supplements scanned, 0 issues lost.

    Publishing days
      1900-09-08 to 1902-03-29  Sat

    Numbering
      1900-10-06 to 1902-01-04  the numbers restart with each volume (2 times)

    Gaps (1)
      1901-01-05  up to 52 issues may be lost after vol. 2 no. 13 [possible]
          - vol. 2 no. 13 of Sat 1900-12-29 (line 18) is followed by vol. 3 no. 14 of Sat 1902-01-04 (line 19)
          - the paper (Sat) was due on 52 days from Sat 1901-01-05 to Sat 1901-12-28
          - the numbers look unbroken, but a restart could be hidden in so long a silence

    """
}

test "with no volumes, a lost year is a possible gap, though its numbers look unbroken" {
  var paper = october_weekly(:no_volumes)
  paper.lose("1901-01-01", "1901-12-31")
  expect paper.report() == """
    30 regular issues and 0 supplements scanned, 0 issues lost.

    Publishing days
      1900-09-08 to 1902-03-29  Sat

    Numbering
      1900-10-06 to 1902-01-04  the numbers restart on their own (2 times)

    Gaps (1)
      1901-01-05  up to 52 issues may be lost after no. 13 [possible]
          - no. 13 of Sat 1900-12-29 (line 18) is followed by no. 14 of Sat 1902-01-04 (line 19)
          - the paper (Sat) was due on 52 days from Sat 1901-01-05 to Sat 1901-12-28
          - the numbers look unbroken, but a restart could be hidden in so long a silence

    """
}

test "two lost years hold a whole volume" {
  var paper = october_weekly(last: 1903)
  paper.lose("1901-01-01", "1902-12-31")
  expect paper.survey().findings.size == 1
  expect paper.details(:gap) == [
    "1901-01-05 up to 104 issues may be lost after vol. 2 no. 13?",
    "vol. 2 no. 13 of Sat 1900-12-29 (line 18) is followed by vol. 4 no. 14 of Sat 1903-01-03 (line 19)",
    "the paper (Sat) was due on 104 days from Sat 1901-01-05 to Sat 1902-12-27",
    "the numbers look unbroken, but a restart could be hidden in so long a silence",
    "a whole volume is absent",
  ]
}

test "a silence is days off inside one volume, or where the numbers carry on" {
  var in_one_volume = october_weekly(), carried_on = october_weekly(:continuous)
  in_one_volume.slip("1902", "1903", volumes: -1)
  carried_on.slip("1900", "1903", -40)
  carried_on.slip("1902", "1903", -52)
  var paper = each(in_one_volume, carried_on)
  paper.lose("1901-01-01", "1901-12-31")
  expect paper.survey().findings.map(it => (it.date, it.summary)) == [("1901-01-05", "52 days off")]
}

// A daily that has restarted once, and goes from no. `last` to the next in `days`.
fn silent_after(last: Int, days: Int, volumes: (Int?, Int?)) -> Paper {
  start = day("1900-01-01")
  scans = List.filled_by(100 + last + 40, at => Scan {
    date: "{date_of(start + at + if at < 100 + last { 0 } else { days - 1 })}",
    volume: if at < 100 {
      volumes.0.map(it => it - 1)
    } else if at < 100 + last {
      volumes.0
    } else {
      volumes.1
    },
    number: if at < 100 { at + 1 } else { at - 99 },
  })

  Paper { scans }
}

fn Paper.kinds(self) -> List<Kind> { @survey().findings.map(it => it.kind) }

test "it takes over 62 days and a higher volume, or else 300 days, to hide a restart" {
  expect silent_after(20, 63, (2, 3)).kinds() == [:gap]
  expect silent_after(20, 62, (2, 3)).kinds() == [:slip, :skipped_date]
  expect silent_after(20, 400, (2, 1)).kinds() == [:slip, :skipped_date]

  volumes: (Int?, Int?) = each((none, none), (2, none), (none, 3))
  expect silent_after(20, 300, volumes).kinds() == [:gap]
  expect silent_after(20, 299, volumes).kinds() == [:skipped_date]
}

test "to hide a restart, the empty days must hold every number below the later issue's" {
  expect silent_after(70, 71, (2, 3)).kinds() == [:gap]
  expect silent_after(71, 71, (2, 3)).kinds() == [:slip, :skipped_date]
}

test "a hidden restart's gap leaves out usual holidays" {
  due = run_of(papers.six_days, "1899-01-01", "1905-12-31")
    .filter(it => not "{date_of(it)}".ends_with("12-25"))
  var paper = Paper(due)
  paper.lose("1902-03-01", "1903-02-28")
  expect paper.findings() == ["1902-03-01 up to 312 issues may be lost after vol. 4 no. 51?"]
}

test "with no fixed weekday, a hidden restart may be a lost volume" {
  var paper = Paper(
    List.filled_by(48, n => Day(day("1900-01-15") + n * 61 / 2)),
    each(:restarting, :no_volumes),
  )
  paper.lose("1901-07-01", "1902-06-30")
  expect paper.kinds() == [:gap]
  [headline, _, reason] = paper.details(:gap) else panic("it found {paper.details(:gap)}")
  expect headline == "1901-06-17 a volume may be lost?"
  expect reason == "the numbers look unbroken, but a restart could be hidden in so long a silence"
}

test "a hidden restart ends a slip, so the opposite slip after it is its own" {
  var paper = october_weekly(each(:restarting, :no_volumes))
  paper.lose("1900-12-29", "1901-12-31")
  paper.slip("1900-11-10", "1900-12-31", 1)
  paper.slip("1902-02-15", "1903", -1)
  expect paper.kinds() == [:gap, :slip, :slip]
  expect paper.details(:slip)[3].starts_with("it lasts until the numbers restart at")
}

test "a wild volume that begins after a silence, and is put right, is one slip" {
  var paper = silent_after(20, 70, (2, 2))
  paper.slip(paper.scans[120].date, paper.scans[139].date, volumes: 7)
  expect paper.kinds() == [:gap, :slip]
  expect paper.details(:slip)[0].ends_with("carried through 20 issues")
}

test "a volume that falls back after a hidden restart slips there, as after any restart" {
  var paper = silent_after(20, 70, (2, 3))
  fall = paper.scans[130].date
  paper.slip(fall, "9999", volumes: -1)
  expect paper.kinds() == [:gap, :slip]
  expect paper.details(:slip)[0].starts_with("{fall} vol. 2 no. 31: the volume is 1 too low")
}

test "a misprint beside a lost year doesn't hide it" {
  var paper = october_weekly(each(:restarting, :no_volumes))
  paper.lose("1901-01-01", "1901-12-31")
  paper.on(each("1900-12-29", "1902-01-04")).number = 777
  expect paper.kinds() == [:gap, :misprint]
  expect paper.findings()[0].starts_with("1901-01-05 up to 52 issues may be lost")
}

test "numbers that are unbroken only as they were printed don't hide a lost year" {
  var paper = october_weekly()
  paper.lose("1901-01-01", "1901-12-31")
  placed = placing.rejoin_and_place(listing_of(paper.rows()).issues)
  var before = copy placed.entries[16]
  before.mark.label = Label(2, 12)
  step = sequence.step(placed.calendar, before, placed.entries[17])
  expect step.lost == 0 and step.hides_restart and step.restarts() and not step.is_conclusive
}

// Its pages run on, and begin at `first` after the lost year, where they left off at 52.
fn paged_from(first: Int, numbering: Numbering) -> Paper {
  var paper = october_weekly(numbering)
  paper.lose("1901-01-01", "1901-12-31")
  for edit scan in paper.scans {
    start = 4 * (scan.number else panic("it's numbered"))
      - 3
      + if scan.date < "1902" { 0 } else { first - 53 }
    scan.pages = List.filled_by(4, n => start + n)
  }

  paper
}

test "no pages are missing for lying across a hidden restart, but a lost leaf beside it is" {
  first = each(61, 53, 45, 27, 15)
  var paper = paged_from(first, each(:restarting, :no_volumes))
  expect paper.kinds() == [:gap]

  paper.on("1900-12-29").pages = [49, 50]
  paper.on("1902-01-04").pages = [first + 2, first + 3]
  expect paper.missing_pages() == [51, 52, first, first + 1].sorted()
}

type Week = Int where 0 <= it <= 51
type Years = Int where 1 <= it <= 2
type Leaves = Int where 1 <= it <= 3

// How many issues a gap sends us to look for, whether or not it counts them as lost.
fn sought(gap: Finding) -> Int {
  gap.summary.trim_prefix("up to ").cut(' ').0.to_int() else panic("no count in {gap.summary}")
}

test "whatever week a paper's year turns in, lost calendar years are gaps, and nothing else" (
  numbering: Numbering,
  is_weekly: Bool,
  week: Week,
  years: Years,
  leaves: [Leaves; 2],
  pages_run_on: Bool,
) {
  set_time_limit(120s)
  due = run_of(if is_weekly { "Sat" } else { "Tue Fri" }, "1899-01-01", "1903-12-31")
  var paper = Paper(due, numbering)
  for edit scan in paper.scans {
    scan.pages = pages_to(2 * leaves[if scan.date < "1901" { 0 } else { 1 }])
  }

  if pages_run_on { paper.run_pages_on() }
  paper.postpone(week)
  paper.lose("1901-01-01", "{1900 + years}-12-31")
  found = paper.survey().findings
  expect found.filter(it => it.kind is not :gap).map(it => it.summary) == []
  expect found.sum(gap => sought(gap)) == due.size - paper.scans.size
}
