import ./papers { Numbering, Paper, daily, day }

test "holidays, odd days off and a suspension aren't lost issues" {
  paper = daily(["12-25", "01-01", "1901-03-05"], each(Numbering.all))
  expect paper.findings() == []

  var due = papers.run_of("Thu", "1900-01-01", "1900-12-31")
  due.remove_range(10, 30)
  expect Paper(due).survey().findings.map(found => found.summary) == ["20 days off"]
}

test "missing numbers are lost issues, with their dates" {
  var paper = daily()
  paper.lose("1900-01-10")
  paper.lose("1901-02-01", "1901-02-28")
  expect paper.findings()
    == ["1900-01-10 1 issue lost: vol. 1 no. 9", "1901-02-01 24 issues lost: vol. 2 no. 28 to 51"]
  expect paper.survey().lost_count() == 25
}

test "a loss beside a holiday is dated to the other day" {
  var paper = daily(["12-25"])
  paper.lose("1901-12-26")
  expect paper.findings() == ["1901-12-26 1 issue lost: vol. 2 no. 308"]
}

test "a loss beside an odd day off could be on either day" {
  var paper = daily(["1900-01-10"])
  paper.lose("1900-01-11")
  expect paper.survey().findings[0].evidence == [
    "vol. 1 no. 8 of Tue 1900-01-09 (line 30) is followed by vol. 1 no. 10 of Fri 1900-01-12 (line 34)",
    "the paper (Mon Tue Wed Thu Fri Sat) was due on Wed 1900-01-10, Thu 1900-01-11",
    "the numbers leave room for issues on only 1 of those days",
  ]
}

test "across a restart, only the new volume's numbers count as lost" {
  var paper = daily()
  paper.lose("1901-12-30", "1902-01-02")
  expect paper.findings() == [
    "1901-12-30 up to 2 issues may be lost after vol. 2 no. 311?",
    "1902-01-01 2 issues lost: vol. 3 no. 1 to 2",
  ]
  expect paper.survey().lost_count() == 2
}

test "a whole lost volume is counted if the numbers carry on, and listed if they don't" {
  var continuous = daily(numbering: :continuous), restarting = daily()
  continuous.lose("1901-01-01", "1901-12-31")
  restarting.lose("1901-01-01", "1901-12-31")
  expect continuous.findings() == ["1901-01-01 313 issues lost: no. 314 to 626"]
  expect restarting.findings() == ["1901-01-01 up to 313 issues may be lost after vol. 1 no. 313?"]
}

test "a paper with no fixed weekday has only the gaps that its numbers show" {
  var paper = Paper(List.filled_by(40, n => Day(day("1900-01-01") + n * 30)))
  paper.lose("1900-03-02")
  expect paper.survey().findings.map(found => found.summary) == ["1 issue lost: vol. 1 no. 3"]
}

test "issues that are lost just before the paper slows down are all counted" {
  twice_weekly = papers.run_of("Tue Fri", "1900-01-01", "1901-06-30")
  var paper = Paper(twice_weekly + papers.run_of("Sat", "1901-07-01", "1902-12-31"))
  paper.lose("1901-05-01", "1901-06-30")
  expect paper.findings() == ["1901-05-03 17 issues lost: vol. 2 no. 36 to 52"]
}

test "issues that are lost after one that suits both rhythms are all counted" {
  thrice_weekly = papers.run_of("Tue Thu Sat", "1906-01-01", "1907-06-30")
  var paper = Paper(thrice_weekly + papers.run_of("Tue Fri", "1907-07-01", "1908-12-31"))
  paper.lose("1907-06-27", "1907-07-02")
  expect paper.findings() == ["1907-06-27 3 issues lost: vol. 2 no. 77 to 79"]
}

test "one issue that's lost after a suspension isn't a whole volume's worth" {
  due = papers.run_of("Sat", "1900-01-01", "1904-12-31")
    + papers.run_of("Sat", "1909-01-01", "1910-12-31")
  var paper = Paper(due, :continuous)
  paper.lose("1909-01-02")
  expect paper.findings() == ["1905-01-07 1 issue lost: no. 262"]
}

test "a monthly's lost December is one issue, and not a whole volume's worth" {
  var paper = Paper(List.filled_by(60, n => Day(day("1900-01-15") + n * 30)), :continuous)
  paper.lose("1901-12-06")
  expect paper.survey().findings.map(found => found.summary) == ["1 issue lost: no. 24"]
}

type Weeks = Int where 0 <= it <= 300
type Few = Int where 1 <= it <= 4

table Pace    | days: Int {
  weekly      | 7
  fortnightly | 14
  monthly     | 30
}

test "where numbers carry on, those that are missing are what's lost, however long the silence" (
  pace: Pace,
  has_volumes: Bool,
  year: Few,
  suspension: Weeks,
  lost: Few,
) {
  all = List.filled_by(3650 / pace.days, n => Day(day("1900-01-06") + n * pace.days))
  at = all.partition_point(it => it < day("{1901 + year}-01-01"))
  var paper = Paper(all[..at] + all[at..].map(it => Day(it + 14 * (suspension / 2))), :continuous)
  if not has_volumes { paper = paper.without_volumes() }
  paper.scans.remove_range(at - lost / 2, at - lost / 2 + lost)
  found = paper.survey().findings.filter(it => not it.kind.is_routine)
  expect found.map(it => (it.kind, Int(it.lost))) == [(:gap, lost)]
}
