import ./days { read_day }
import ./papers { Paper, Scan, daily, run_of, running_weekly }

fn pages_to(last: Int) -> List<Int> { List.filled_by(last, index => index + 1) }

test "holes are likely, and a short issue is possible unless it ends on a leaf's front" {
  var paper = daily()
  paper.on("1900-03-01").pages = [2, 4]
  paper.on("1900-03-02").pages = [1, 2]
  paper.on("1900-03-03").pages = [1, 2, 3]
  expect paper.findings() == [
    "1900-03-01 vol. 1 no. 52 lacks pages 1, 3",
    "1900-03-02 vol. 1 no. 53 lacks pages 3-4?",
    "1900-03-03 vol. 1 no. 54 lacks page 4",
  ]
}

test "an issue is compared with its own weekday and its own time" {
  var paper = daily()
  for edit scan in paper.scans {
    is_saturday = read_day(scan.date).map(day => weekday(day)) == 5
    scan.pages = pages_to(if is_saturday { 12 } else if scan.date > "1902" { 8 } else { 4 })
  }

  paper.on("1900-03-03").pages = pages_to(8)
  paper.on("1900-03-05").pages = pages_to(16)
  expect paper.findings() == ["1900-03-03 vol. 1 no. 54 lacks pages 9-12?"]
}

test "a wild page number is called a possible typo" {
  var paper = daily()
  paper.on("1900-03-01").pages = [1, 2, 3, 999_999_999]
  expect paper.findings() == ["1900-03-01 vol. 1 no. 52 lacks pages 4-999999998?"]
}

test "a listing of only front pages lacks nothing" {
  var paper = daily()
  for edit scan in paper.scans { scan.pages = [1] }
  expect paper.findings() == []
}

test "page numbers may run on through the volume" {
  var paper = Paper(run_of("Thu", "1900-01-01", "1901-12-31"))
  for edit scan in paper.scans {
    start = ((scan.number else 1) - 1) * 4
    scan.pages = scan.pages.map(page => start + page)
  }

  paper.lose("1900-02-01")
  paper.on("1900-03-01").pages = [33, 36]
  paper.on("1900-04-05").pages = [53, 54]
  expect paper.findings() == [
    "1900-02-01 1 issue lost: vol. 1 no. 5",
    "1900-03-01 vol. 1 no. 9 lacks pages 34-35",
    "1900-04-12 vol. 1 no. 15 or the issue before lacks pages 55-56",
  ]
}

test "a supplement fills an issue's pages only if it's paged as a part of it" {
  var paper = daily()
  for (date, pages) in [("1900-03-01", [3, 4]), ("1900-03-02", [1, 4])] {
    paper.on(date).pages = [1, 2, 5, 6]
    paper.scans.push(Scan { ..paper.on(date), pages, kind: "supplement" })
  }

  expect paper.findings()
    == ["1900-03-02 vol. 1 no. 53 lacks pages 3-4", "1900-03-02 supplement 53 lacks pages 2-3"]
}

test "an issue that starts on an even page doesn't lack its neighbor's last page" {
  var paper = running_weekly()
  paper.on("1900-02-10").pages = [21, 22, 23]
  paper.on("1900-02-17").pages = [24, 25, 26, 27, 28]
  expect paper.findings() == []
}

test "a supplement between two issues holds its pages" {
  var paper = running_weekly()
  paper.on("1900-02-10").pages = [21, 22]
  paper.scans.push(Scan {
    date: "1900-02-14",
    volume: 1,
    number: none,
    pages: [23, 24],
    kind: "supplement",
  })

  expect paper.findings() == []
}

test "an outer leaf that's listed under the wrong date isn't missing" {
  var paper = running_weekly()
  paper.scans.push(Scan { ..paper.on("1900-02-10"), date: "1800-02-10", pages: [23, 24] })
  paper.on("1900-02-10").pages = [21, 22]
  expect paper.findings() == ["1800-02-10 vol. 1 no. 6 fits nowhere in the sequence?"]
}
