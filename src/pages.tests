// Missing pages where each issue is paged from 1. running.tests has page numbers that run on.
import ./days { read_day, weekday }
import ./papers { Paper, Scan, daily, pages_to, run_of }

test "holes are likely, and a short issue is possible unless it ends on a leaf's front" {
  var paper = daily()
  paper.on("1900-03-01").pages = [2, 4]
  paper.on("1900-03-02").pages = [1, 2]
  paper.on("1900-03-03").pages = [1, 2, 3]
  expect paper.findings() == [
    "1900-03-01 vol. 1 no. 52 lacks pages 1, 3",
    "1900-03-02 vol. 1 no. 53 lacks pages 3-4?",
    "1900-03-03 vol. 1 no. 54 lacks page 4",
  ]
}

test "an issue is compared with its own weekday and its own time" {
  var paper = daily()
  for edit scan in paper.scans {
    is_saturday = read_day(scan.date).map(day => weekday(day)) == 5
    scan.pages = pages_to(if is_saturday { 12 } else if scan.date > "1902" { 8 } else { 4 })
  }

  paper.on("1900-03-03").pages = pages_to(8)
  paper.on("1900-03-05").pages = pages_to(16)
  expect paper.findings() == ["1900-03-03 vol. 1 no. 54 lacks pages 9-12?"]
}

test "a wild page number is called a possible typo" {
  var paper = daily()
  paper.on("1900-03-01").pages = [1, 2, 3, 999_999_999]
  expect paper.findings() == ["1900-03-01 vol. 1 no. 52 lacks pages 4-999999998?"]
}

test "a listing of only front pages lacks nothing" { expect daily().front_pages().findings() == [] }

test "a supplement fills an issue's pages only if it's paged as a part of it" {
  var paper = daily()
  for (date, pages) in [("1900-03-01", [3, 4]), ("1900-03-02", [1, 4])] {
    paper.on(date).pages = [1, 2, 5, 6]
    paper.scans.push(Scan { ..paper.on(date), pages, kind: "supplement" })
  }

  expect paper.findings()
    == ["1900-03-02 vol. 1 no. 53 lacks pages 3-4", "1900-03-02 supplement 53 lacks pages 2-3"]
}

test "a supplement that's misdated along with its issue holds its pages" {
  var paper = Paper(run_of("Sat", "1900-01-01", "1901-12-31"))
  if each(false, true) { paper.run_pages_on() }
  typed = each("1900-02-40", "unknown", "1901-02-10", "1910-02-10")
  paper.split_off_supplement("1900-02-10", typed, none)
  paper.on("1900-02-10").date = typed
  expect paper.missing_pages() == []
}

test "where each issue has its own pages, an undated supplement fills one whose date is like it" {
  var paper = daily()
  paper.split_off_supplement("1900-02-10", "1900-02-30", 1)
  paper.on("1900-03-12").pages = [1, 2]
  expect paper.findings()
    == ["1900-03-12 vol. 1 no. 61 lacks pages 3-4?", "1900-02-30 supplement has an impossible date"]
}

test "a short listing that's paged within each issue still shows a lost leaf" {
  var paper = Paper(run_of("Sat", "1900-12-22", "1901-01-12"))
  (from, to) = each((1, 3), (0, 3), (1, 4))
  paper.on(each("1900-12-29", "1901-01-05")).pages = [3, 4]
  paper.scans = paper.scans[from..to]
  expect paper.missing_pages() == [1, 2]
}
