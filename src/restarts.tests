// Silences in which the numbers may have restarted, though they look unbroken.
import ./finding { Finding }
import ./papers { Numbering, Paper, run_of }

// A weekly whose year turns in October, listed by front pages from September 1900 to March `last`.
fn october_weekly(numbering: Numbering = :restarting, last: Int = 1902) -> Paper {
  var paper = Paper(run_of("Sat", "1899-01-01", "{last}-12-31"), numbering)
  paper.postpone(39)
  paper.lose("1899", "1900-09-01")
  paper.lose("{last}-04", "9999")
  for edit scan in paper.scans { scan.pages = [1] }
  paper
}

test "a lost year is a possible gap, though a restart makes its numbers look unbroken" {
  var paper = october_weekly()
  paper.lose("1901-01-01", "1901-12-31")
  expect paper.report() == """
    30 regular issues and 0 supplements scanned, 0 issues lost.

    Publishing days
      1900-09-08 to 1902-03-29  Sat

    Numbering
      1900-10-06 to 1902-01-04  the numbers restart with each volume (2 times)

    Gaps (1)
      1901-01-05  up to 52 issues may be lost after vol. 2 no. 13 [possible]
          - vol. 2 no. 13 of Sat 1900-12-29 (line 18) is followed by vol. 3 no. 14 of Sat 1902-01-04 (line 19)
          - the paper (Sat) was due on 52 days from Sat 1901-01-05 to Sat 1901-12-28
          - the numbers look unbroken, but a restart could be hidden in so long a silence

    """
}

test "so is one in a paper with no volumes" {
  var paper = october_weekly(:no_volumes)
  paper.lose("1901-01-01", "1901-12-31")
  expect paper.report() == """
    30 regular issues and 0 supplements scanned, 0 issues lost.

    Publishing days
      1900-09-08 to 1902-03-29  Sat

    Numbering
      1900-10-06 to 1902-01-04  the numbers restart on their own (2 times)

    Gaps (1)
      1901-01-05  up to 52 issues may be lost after no. 13 [possible]
          - no. 13 of Sat 1900-12-29 (line 18) is followed by no. 14 of Sat 1902-01-04 (line 19)
          - the paper (Sat) was due on 52 days from Sat 1901-01-05 to Sat 1901-12-28
          - the numbers look unbroken, but a restart could be hidden in so long a silence

    """
}

test "two lost years hold a whole volume" {
  var paper = october_weekly(last: 1903)
  paper.lose("1901-01-01", "1902-12-31")
  expect paper.survey().findings.size == 1
  expect paper.details(:gap) == [
    "1901-01-05 up to 104 issues may be lost after vol. 2 no. 13?",
    "vol. 2 no. 13 of Sat 1900-12-29 (line 18) is followed by vol. 4 no. 14 of Sat 1903-01-03 (line 19)",
    "the paper (Sat) was due on 104 days from Sat 1901-01-05 to Sat 1902-12-27",
    "the numbers look unbroken, but a restart could be hidden in so long a silence",
    "a whole volume is absent",
  ]
}

test "a silence is days off inside one volume, or where the numbers carry on" {
  var in_one_volume = october_weekly(), carried_on = october_weekly(:continuous)
  in_one_volume.slip("1902", "1903", volumes: -1)
  carried_on.slip("1900", "1903", -40)
  carried_on.slip("1902", "1903", -52)
  var paper = each(in_one_volume, carried_on)
  paper.lose("1901-01-01", "1901-12-31")
  expect paper.survey().findings.map(it => (it.date, it.summary)) == [("1901-01-05", "52 days off")]
}

type Week = Int where 0 <= it <= 51
type Years = Int where 1 <= it <= 2
type Leaves = Int where 1 <= it <= 3

// How many issues a gap sends us to look for, whether or not it counts them as lost.
fn sought(gap: Finding) -> Int {
  gap.summary.trim_prefix("up to ").cut(' ').0.to_int() else panic("no count in {gap.summary}")
}

test "whatever week a paper's year turns in, lost calendar years are gaps, and nothing else" (
  numbering: Numbering,
  is_weekly: Bool,
  week: Week,
  years: Years,
  leaves: [Leaves; 2],
  pages_run_on: Bool,
) {
  set_time_limit(120s)
  due = run_of(if is_weekly { "Sat" } else { "Tue Fri" }, "1899-01-01", "1903-12-31")
  var paper = Paper(due, numbering)
  for edit scan in paper.scans {
    scan.pages = List.filled_by(2 * leaves[if scan.date < "1901" { 0 } else { 1 }], n => n + 1)
  }

  if pages_run_on { paper.run_pages_on() }
  paper.postpone(week)
  paper.lose("1901-01-01", "{1900 + years}-12-31")
  found = paper.survey().findings
  expect found.filter(it => it.kind is not :gap).map(it => it.summary) == []
  expect found.sum(gap => sought(gap)) == due.size - paper.scans.size
}
