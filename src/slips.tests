import ./days { date_of }
import ./papers { Paper, Scan, daily, day }

test "a slip that's carried forward is reported once, where it began" {
  var paper = daily(["12-25"], :continuous)
  paper.slip("1900-03-01", "1903-12-31", -1)
  expect paper.findings()
    == ["1900-03-01 vol. 1 no. 51: the number is 1 too low, carried through 1,197 issues"]
}

test "putting a slip right isn't a second slip, or a loss" {
  var paper = daily()
  by = each(-20, -1, 1, 100)
  paper.slip("1900-03-01", "1900-03-31", by)
  [found] = paper.survey().findings else panic("expected one finding")
  expect found.kind == :slip and found.date == "1900-03-01" and found.lost == 0
  expect found.evidence[2].contains("put right at vol. 1 no. 79 of Mon 1900-04-02")
}

test "a restart ends a slip, so the opposite slip in the next volume is its own" {
  var paper = daily()
  paper.slip("1900-12-01", "1900-12-31", 1)
  paper.slip("1901-12-02", "1901-12-31", -1)
  expect paper.findings() == [
    "1900-12-01 vol. 1 no. 289: the number is 1 too high, carried through 26 issues",
    "1901-12-02 vol. 2 no. 287: the number is 1 too low, carried through 26 issues",
  ]
}

test "a loss during a slip is still found" {
  var paper = daily()
  paper.slip("1900-12-01", "1900-12-31", 100)
  paper.lose("1900-12-10")
  expect paper.findings() == [
    "1900-12-10 1 issue lost: vol. 1 no. 395",
    "1900-12-01 vol. 1 no. 388: the number is 100 too high, carried through 25 issues",
  ]
}

test "a wrong volume is one slip" {
  var paper = daily(numbering: each(:restarting, :continuous))
  paper.slip("1901-03-01", "1901-03-31", volumes: each(-1, 1, 5))
  expect paper.survey().findings.map(found => (found.kind, found.date)) == [(:slip, "1901-03-01")]
}

test "a printer who forgets the new volume, or the restart, has slipped once" {
  var old_volume = daily(), old_numbers = daily()
  old_volume.slip("1902-01-01", "1902-01-10", volumes: -1)
  old_numbers.slip("1902-01-01", "1902-01-10", 313)
  expect old_volume.findings() == [
    "1902-01-01 vol. 2 no. 1: the numbers restart without a new volume, carried through 9 issues",
  ]
  expect old_numbers.findings() == [
    "1902-01-01 vol. 3 no. 314: a new volume begins, and the numbers carry on, carried through 9 issues",
  ]
}

test "a change of custom is learned, and isn't a slip" {
  var paper = daily(numbering: :continuous)
  paper.slip("1903-01-01", "1903-12-31", -939)
  expect paper.findings() == []
  expect paper.survey().customs.map(it => (it.turn, it.count)) == [(:carry_on, 2), (:restart, 1)]
}

test "volumes and numbers may turn at different times of year" {
  var paper = daily()
  for year in 1900..=1903 { paper.slip("{year}-01-01", "{year}-03-31", volumes: -1) }
  expect paper.findings() == []
  expect paper.survey().customs.map(it => (it.turn, it.count))
    == [(:carry_on, 4), (:restart_in_volume, 3)]
}

// A weekly that counts from no. 501, and whose number jumps at each of these issues.
fn jumping(issue_count: Int, jumps: [(Int, Int)]) -> Paper {
  scans = List.filled_by(issue_count, at => Scan {
    date: "{date_of(day("1900-01-06") + 7 * at)}",
    volume: 1,
    number: 501 + at + jumps.sum(((from, by)) => if from <= at { by } else { 0 }),
    pages: [1],
  })

  Paper { scans }
}

test "one recount puts two slips right" {
  expect jumping(40, [(10, -1), (20, -1), (30, 2)]).details(:slip) == [
    "1900-03-17 vol. 1 no. 510: the number is 1 too low, carried through 20 issues",
    "vol. 1 no. 510 of Sat 1900-03-10 (line 11) is followed by vol. 1 no. 510 of Sat 1900-03-17 (line 12)",
    "0 issues could have appeared between them, holidays aside",
    "the numbering is put right at vol. 1 no. 531 of Sat 1900-08-04 (line 32)",
    "1900-05-26 vol. 1 no. 519: the number is 1 too low, carried through 10 issues",
    "vol. 1 no. 519 of Sat 1900-05-19 (line 21) is followed by vol. 1 no. 519 of Sat 1900-05-26 (line 22)",
    "0 issues could have appeared between them, holidays aside",
    "the numbering is put right at vol. 1 no. 531 of Sat 1900-08-04 (line 32)",
  ]
}

test "a recount of the latest slips leaves an older one open" {
  paper = jumping(50, [(10, 100), (20, -1), (30, -3), (40, 4)])
  expect paper.findings() == [
    "1900-03-17 vol. 1 no. 611: the number is 100 too high, carried through 40 issues",
    "1900-05-26 vol. 1 no. 620: the number is 1 too low, carried through 20 issues",
    "1900-08-04 vol. 1 no. 627: the number is 3 too low, carried through 10 issues",
  ]
  expect paper.survey().findings.map(found => found.evidence[2]) == [
    "nothing later in the listing puts it right",
    "the numbering is put right at vol. 1 no. 641 of Sat 1900-10-13 (line 42)",
    "the numbering is put right at vol. 1 no. 641 of Sat 1900-10-13 (line 42)",
  ]
}

type Drift = Int where 1 <= it <= 5

// Every slip of a round goes the same way, so nothing but the whole round's recount can cancel one.
data Round { first: Drift, others: List<Drift>, is_high: Bool }

test "however many slips a recount puts right, each is reported once, and lasts up to it" (
  rounds: List<Round>,
  has_older_slip: Bool,
) {
  var jumps = List<(Int, Int)>(), expected = List<(Int, Int)>(), at = 12
  if has_older_slip { jumps.push((at, 1000)) }
  for round in rounds.first_items(4) {
    drifts = [round.first] + round.others.first_items(4)
    sign = if round.is_high { 1 } else { -1 }
    recount = at + 12 * (drifts.size + 1)
    for n, drift in drifts {
      jumps.push((at + 12 * (n + 1), sign * drift))
      expected.push((at + 12 * (n + 1), recount))
    }

    jumps.push((recount, -sign * drifts.sum(drift => Int(drift))))
    at = recount
  }

  if has_older_slip { expected.insert(0, (12, at + 12)) }
  paper = jumping(at + 12, jumps)
  found = paper.survey().findings
  expect found.map(it => it.date) == expected.map(((from, _)) => paper.scans[from].date)
  for n, (from, to) in expected {
    expect found[n].kind is :slip and found[n].summary.ends_with("through {to - from} issues")
  }
}

fn ends(paper: Paper) -> List<Text> {
  paper.survey().findings.map(found => found.evidence[2].cut_text(" of ").0)
}

test "a jump that cancels one slip by itself puts only that one right" {
  expect ends(jumping(60, [(12, -3), (24, -1), (36, -2), (48, 3)])) == [
    "the numbering is put right at vol. 1 no. 546",
    "nothing later in the listing puts it right",
    "nothing later in the listing puts it right",
  ]
}

test "a jump that cancels only older slips is a new one" {
  expect ends(jumping(60, [(12, -1), (24, -1), (36, -5), (48, 2)]))
    == List.filled(4, "nothing later in the listing puts it right")
}

test "where empty days leave a jump's size open, the fewest slips are taken" {
  slips = List.filled(4, Offset { low: -1, high: -1 })
  expect recounted_from(slips, Offset { low: 2, high: 4 }) == 2
}

test "a recount passes over a slip of the volume, and changes no loss" {
  var paper = daily()
  paper.slip("1901-03-01", "1901-05-31", -1)
  paper.slip("1901-04-01", "1903-12-31", volumes: 5)
  paper.slip("1901-05-01", "1901-05-31", -1)
  paper.lose("1901-05-15")
  expect paper.findings() == [
    "1901-05-15 1 issue lost: vol. 7 no. 114",
    "1901-03-01 vol. 2 no. 51: the number is 1 too low, carried through 78 issues",
    "1901-04-01 vol. 7 no. 77: the volume is 5 too high, carried through 861 issues",
    "1901-05-01 vol. 7 no. 102: the number is 1 too low, carried through 26 issues",
  ]
}

test "a forgotten restart can be one of the slips that a recount puts right" {
  var paper = daily()
  paper.slip("1902-01-01", "1902-02-28", 313)
  paper.slip("1902-02-01", "1902-02-28", -1)
  expect ends(paper) == List.filled(2, "the numbering is put right at vol. 3 no. 52")
}

test "a slip that begins with a volume is no recount of the last volume's" {
  var paper = daily()
  paper.slip("1900-11-01", "1900-12-31", -1)
  paper.slip("1900-12-01", "1900-12-31", -1)
  paper.slip("1901-01-01", "1901-12-31", 2)
  expect paper.survey().findings.map(found => found.date)
    == ["1900-11-01", "1900-12-01", "1901-01-01"]
}

test "a slip that's put right by the last issue of a volume, or of the listing, is reported once" {
  var paper = daily(numbering: each(:restarting, :no_volumes))
  year = each(1902, 1903)
  paper.slip("{year}-12-01", "{year}-12-30", each(-3, -1, 1, 100))
  [found] = paper.survey().findings else panic("expected one finding, and not {paper.findings()}")
  expect found.date == "{year}-12-01" and found.evidence[2].contains("put right at")
}

test "a last issue that's misprinted in another way isn't taken for a correction" {
  var paper = daily()
  paper.slip("1902-12-01", "1902-12-31", 1)
  paper.on("1902-12-31").number = 777
  expect paper.findings() == [
    "1902-12-01 vol. 3 no. 288: the number is 1 too high, carried through 27 issues",
    "1902-12-31 vol. 3 no. 777 should be vol. 3 no. 314",
  ]
}

test "a slip from a volume's second issue isn't blamed on its first" {
  var paper = daily(numbering: each(:restarting, :no_volumes))
  paper.slip("1903-01-02", each("1903-01-09", "1903-12-31"), -1)
  expect paper.survey().findings.map(found => (found.kind, found.date)) == [(:slip, "1903-01-02")]
}

test "a short slip that's carried into a new volume is reported once" {
  var paper = daily(numbering: :continuous)
  paper.slip("1902-12-31", "1903-01-01", each(-3, -1, 1, 3))
  expect paper.survey().findings.map(found => (found.kind, found.date)) == [(:slip, "1902-12-31")]
}

test "a paper with no volumes can slip at its yearly restart" {
  var paper = daily(numbering: :no_volumes)
  paper.slip("1903-01-01", "1903-01-06", 1)
  expect paper.findings()
    == ["1903-01-01 no. 2: the number is 1 too high, carried through 5 issues"]
}

test "a slip beside a new volume and a day off doesn't invent a lost issue" {
  var paper = daily(["01-01"], :continuous)
  start = each("1902-12-31", "1903-01-03")
  paper.slip(start, "1903-12-31", 1)
  expect paper.findings().map(found => found[..10]) == [start] and paper.survey().lost_count() == 0
}

test "a last issue isn't taken for a correction if that would make a day off a loss" {
  var paper = daily(["1902-12-30"])
  paper.slip("1902-12-01", "1902-12-29", -2)
  expect paper.survey().lost_count() == 0
}

test "a paper that begins to number its volumes hasn't slipped" {
  var paper = daily(numbering: :continuous)
  paper.slip("1903-01-01", "1903-12-31", -939)
  for edit scan in paper.scans {
    scan.volume = if scan.date < "1903" { none } else { 1 }
  }

  expect paper.findings() == []
}

test "a volume's last issue that's listed without its volume isn't a slip" {
  var paper = daily()
  paper.on("1901-12-31").volume = none
  expect paper.findings() == []
}

// A weekly with no volumes, whose numbers restart every year, some weeks after New Year.
fn turning_after(weeks: Int) -> Paper {
  var paper = Paper(papers.run_of("Sat", "1900-01-01", "1903-12-31"), :no_volumes)
  paper.postpone(weeks)
  paper
}

test "a paper with no volumes can slip at a yearly restart in July" {
  var paper = turning_after(26)
  (start, by) = each(("1902-07-05", 1), ("1902-07-12", -1))
  paper.slip(start, "1902-08-02", by)
  expect paper.survey().findings.map(found => (found.kind, found.date)) == [(:slip, start)]
}

type Week = Int where 0 <= it <= 51

test "whatever week the numbers restart in, a slip beside it is reported once, where it began" (
  week: Week,
  place: Drift,
  by: Drift,
  is_high: Bool,
  length: Drift,
) {
  var paper = turning_after(week)
  at = 104 + place - 1
  start = paper.scans[at].date
  paper.slip(start, paper.scans[at + length].date, if is_high or place <= by { by } else { -by })
  expect paper.survey().findings.map(found => (found.kind, found.date)) == [(:slip, start)]
}

test "the fall that puts a slip right, just after a restart, isn't another restart" {
  var paper = turning_after(each(0, 26))
  start = paper.scans[104].date
  paper.slip(start, paper.scans[105].date, 10)
  expect paper.survey().findings.map(found => (found.kind, found.date)) == [(:slip, start)]
}
