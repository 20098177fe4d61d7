import ./days { date_of }
import ./label { Label, Number }
import ./papers { Numbering, Paper, Scan, daily, day, run_of }

test "a misprinted number is neither a gap nor a slip" {
  var paper = daily()
  number = each(1, 51, 53, 25, 520)
  paper.on("1900-03-01").number = number
  expect paper.findings() == ["1900-03-01 vol. 1 no. {number} should be vol. 1 no. 52"]
}

test "a misprinted volume is neither a gap nor a slip" {
  var paper = daily()
  volume = each(1, 3, 8)
  paper.on("1901-03-01").volume = volume
  expect paper.findings() == ["1901-03-01 vol. {volume} no. 52 should be vol. 2 no. 52"]
}

test "the first and last issues of the run, and of a volume, can be misprinted" {
  var paper = daily()
  for date in ["1900-01-01", "1900-12-31", "1902-01-01", "1903-12-31"] {
    paper.on(date).number = 777
  }

  expect paper.findings() == [
    "1900-01-01 vol. 1 no. 777 should be vol. 1 no. 1?",
    "1900-12-31 vol. 1 no. 777 should be vol. 1 no. 313",
    "1902-01-01 vol. 3 no. 777 should be vol. 3 no. 1",
    "1903-12-31 vol. 4 no. 777 should be vol. 4 no. 313?",
  ]
}

test "a misprint beside a loss hides neither" {
  var paper = daily()
  paper.on("1900-03-01").number = 25
  paper.lose("1900-03-02")
  expect paper.findings() == [
    "1900-03-02 1 issue lost: vol. 1 no. 53",
    "1900-03-01 vol. 1 no. 25 should be vol. 1 no. 52",
  ]
}

test "a slip of just two issues is still reported once" {
  var paper = daily()
  paper.slip("1900-03-01", "1900-03-02", each(-10, -1, 1, 2, 10))
  expect paper.survey().findings.map(found => (found.kind, found.date)) == [(:slip, "1900-03-01")]
}

test "a slip beside a skipped date doesn't make it a loss" {
  var paper = daily(["1900-03-07"])
  start = each("1900-03-06", "1900-03-09")
  paper.slip(start, "1900-12-31", 1)
  expect paper.survey().findings.map(found => (found.kind, found.date))
    == [(:slip, start), (:skipped_date, "1900-03-07")]
}

test "issues whose numbers weren't read take the free ones" {
  var paper = daily(["1900-01-03", "1901-03-06", "1902-01-03"])
  for edit scan in paper.scans {
    if ["1900-01", "1901-03", "1902-01", "1903-12"].has(scan.date[..7]) { scan.number = none }
  }

  expect paper.findings() == []
  expect paper.survey().findings.count(found => found.kind == :unnumbered) == 104
}

test "a second scan under another date doesn't disturb the count" {
  var paper = daily()
  date = each("1900-03-04", "1900-06-01")
  paper.scans.push(Scan { ..paper.on("1900-03-03"), date })
  expect paper.findings() == ["{date} vol. 1 no. 54 fits nowhere in the sequence?"]
}

test "the last issue of a rhythm isn't lost when its number or its date is wrong" {
  due = run_of("Tue Fri", "1900-01-01", "1901-06-30") + run_of("Sat", "1901-07-01", "1902-12-31")
  var misprinted = Paper(due, each(Numbering.all))
  var misdated = copy misprinted
  misprinted.on("1901-06-28").number = 777
  misdated.on("1901-06-28").date = "1901-96-28"
  [renumbered] = misprinted.findings() else panic("it found {misprinted.findings()}")
  [redated] = misdated.findings() else panic("it found {misdated.findings()}")
  expect renumbered.contains("no. 777 should be") and redated.ends_with("be dated 1901-06-28")
}

test "the first issue of a rhythm isn't doubted because it comes late" {
  due = run_of("Fri", "1906-01-01", "1907-06-30")
    + run_of("Tue Thu Sat", "1907-07-03", "1908-12-31")
  expect Paper(due).findings() == []
}

test "two neighbors whose numbers are swapped are two misprints" {
  var paper = daily()
  paper.on("1900-03-01").number = 53
  paper.on("1900-03-02").number = 52
  expect paper.findings() == [
    "1900-03-01 vol. 1 no. 53 should be vol. 1 no. 52",
    "1900-03-02 vol. 1 no. 52 should be vol. 1 no. 53",
  ]
}

test "a misprinted issue isn't moved onto the date of another" {
  var paper = daily()
  paper.on("1900-03-09").number = 61
  paper.on("1900-03-12").number = 777
  expect paper.findings() == [
    "1900-03-09 vol. 1 no. 61 should be vol. 1 no. 59",
    "1900-03-12 vol. 1 no. 777 should be vol. 1 no. 61",
  ]
}

type Offset = Int where -3 <= it <= 3
type Distance = Int where 1 <= it <= 4
type Mistake = misprinted(by: Offset) | wildly_misprinted | unread

fn Scan.suffer(edit self, mistake: Mistake) {
  @number = match mistake {
    :misprinted(by) => @number.map(number => number + by)
    :wildly_misprinted => 777
    :unread => none
  }
}

test "two wrong numbers, however near, lose no issue and cast no doubt on any other" (
  is_weekly: Bool,
  start: Distance,
  distance: Distance,
  mistakes: [Mistake; 2],
) {
  var paper = Paper(run_of(if is_weekly { "Sat" } else { "Tue Fri" }, "1900-01-01", "1900-12-31"))
  (first, second) = (15 + start, 15 + start + distance)
  paper.scans[first].suffer(mistakes[0])
  paper.scans[second].suffer(mistakes[1])

  // Two issues that have each other's numbers could as well have each other's dates.
  are_swapped = paper.scans[first].number == second + 1 and paper.scans[second].number == first + 1
  for found in paper.survey().findings {
    expect found.kind is :misprint | :unnumbered
      or found.summary.ends_with("through 2 issues")
      or (are_swapped and found.kind is :doubtful_date)
    expect found.date == paper.scans[first].date or found.date == paper.scans[second].date
  }
}

test "where numbers carry on, a volume's misprinted first issue stays in that volume" {
  var paper = daily(numbering: :continuous)
  paper.on("1901-01-01").number = 9999
  expect paper.findings() == ["1901-01-01 vol. 2 no. 9999 should be vol. 2 no. 314"]
}

test "a volume whose numbers weren't read isn't lost" {
  var paper = Paper(run_of("Sat", "1900-01-01", "1902-12-31"))
  for edit scan in paper.scans {
    if scan.volume == 2 { scan.number = none }
  }

  expect paper.findings() == []
}

test "a misprinted double issue still has two numbers" {
  var paper = daily()
  paper.lose("1900-03-02")
  paper.on("1900-03-01").pages = []
  printed = each("25-26", "32-53")
  rows = paper.rows() + [1, 2, 3, 4].map(page => "1900-03-01,1,{printed},{page},")
  expect papers.survey_of(rows).findings.filter(it => not it.kind.is_routine).map(it => it.summary)
    == ["vol. 1 no. {printed} should be vol. 1 no. 52-53"]
}

type Fault = number_misprinted | number_unread | double_misprinted

test "an issue that's renumbered gets back the label it had, wherever it stands in its volume" (
  numbering: Numbering,
  turns_in_july: Bool,
  offset: Offset,
  fault: Fault,
) {
  var paper = Paper(run_of("Sat", "1900-01-01", "1903-12-31"), numbering)
  if turns_in_july and numbering is not :no_volumes {
    for edit scan in paper.scans { scan.date = "{date_of(day(scan.date) + 182)}" }
  }

  // A double issue takes the next one's place, so it can't be the last of its volume.
  is_double = fault is :double_misprinted and offset != -1
  at = 104 + offset
  Scan { date, volume, number, .. } = copy paper.scans[at]
  first = number else panic("it's numbered")
  last = if is_double { first + 1 } else { first }
  paper.scans.remove_range(at, at + 1 + last - first)
  printed = if fault is :number_unread { "" } else { "{first + 500}-{last + 500}" }
  start = "{date},{volume.map(it => "{it}") else ""},{printed}"
  survey = papers.survey_of(paper.rows() + [1, 2, 3, 4].map(page => "{start},{page},"))

  label = Label { volume: volume.map(it => Number(it)), number: first, last }
  found = survey.findings.filter(it => it.kind is not :skipped_date)
  expect found.last()?.summary.ends_with("should be {label}") == true

  // A volume that ends on a double issue leaves an empty day, which a restart can't speak for.
  ends_volume = is_double and offset == -2 and numbering is not :continuous
  expect found[..found.size - 1].map(it => it.summary)
    == List.filled(if ends_volume { 1 } else { 0 }, "up to 1 issue may be lost after {label}")
}
