import ./papers { Numbering, Paper, Scan, daily, pages_to }

test "one misdated page is neither missing nor an issue" {
  var paper = daily(numbering: each(Numbering.all))
  (page, date) = (each(1, 3, 4), each("1900-03-02", "1900-03-04", "1990-03-01", "1900-30-01"))
  paper.on("1900-03-01").pages.retain(it => it != page)
  paper.scans.push(Scan { ..paper.on("1900-03-01"), date, pages: [page] })
  [found] = paper.findings() else panic("expected one finding, and not {paper.findings()}")
  expect found.starts_with("{date} page {page} of")
    and found.ends_with("52 should be dated 1900-03-01")
}

test "a page with the wrong number is neither missing nor an issue" {
  var paper = daily()
  paper.on("1900-03-01").pages = [1, 2]
  paper.scans.push(Scan { ..paper.on("1900-03-01"), number: 51, pages: [3, 4] })
  expect paper.findings() == ["1900-03-01 pages 3-4 of vol. 1 no. 51 should be in vol. 1 no. 52"]
}

test "the number may be given on the front page alone" {
  var paper = daily()
  inner = paper.scans.map(scan => Scan { ..scan, number: none, pages: [2, 3, 4] })
  paper = paper.front_pages()
  paper.scans.append(inner)
  expect paper.survey().findings == []
}

test "a volume's first two issues aren't one, though they have one number and their pages run on" {
  var paper = papers.running_weekly()
  paper.on("1901-01-05").number = 2
  expect paper.findings() == ["1901-01-05 vol. 2 no. 2 should be vol. 2 no. 1"]
}

test "a misprinted first issue isn't joined to another year's second" {
  var paper = daily(numbering: :no_volumes)
  paper.run_pages_on()
  paper.on("1902-01-01").number = 2
  expect paper.findings() == ["1902-01-01 no. 2 should be no. 1"]
}

test "a misdated leaf of a volume's first issue is still a part of it" {
  var paper = papers.running_weekly()
  paper.on("1901-01-05").pages = [1, 2]
  paper.scans.push(Scan { ..paper.on("1901-01-05"), date: "1901-01-06", pages: [3, 4] })
  expect paper.findings() == ["1901-01-06 pages 3-4 of vol. 2 no. 1 should be dated 1901-01-05"]
}

test "two years' issues of one number aren't joined because each lacks what the other has" {
  var paper = daily(numbering: :no_volumes)
  paper.on("1900-03-01").pages = [3, 4]
  paper.on("1901-03-01").pages = [1, 2]
  expect paper.findings()
    == ["1900-03-01 no. 52 lacks pages 1-2", "1901-03-01 no. 52 lacks pages 3-4?"]
}

test "a page with the next number is still a part of its day's issue" {
  var paper = daily()
  paper.on("1900-03-01").pages = [1, 2, 3]
  number = each(51, 53)
  paper.scans.push(Scan { ..paper.on("1900-03-01"), number, pages: [4] })
  paper.lose(if number == 51 { "1900-02-28" } else { "1900-03-02" })
  expect paper.findings()[1]
    == "1900-03-01 page 4 of vol. 1 no. {number} should be in vol. 1 no. 52"
}

test "a page that's misdated into another year's gap is still a part of its issue" {
  var paper = daily(numbering: :no_volumes)
  paper.lose("1901-03-01", "1901-03-04")
  paper.on("1900-03-01").pages = [1, 2, 3]
  paper.scans.push(Scan { ..paper.on("1900-03-01"), date: "1901-03-01", pages: [4] })
  expect paper.findings() == [
    "1901-03-01 3 issues lost: no. 52 to 54",
    "1901-03-01 page 4 of no. 52 should be dated 1900-03-01",
  ]
}

test "where page numbers run on, the number may be given on the front page alone too" {
  var paper = papers.running_weekly()
  inner = paper.scans.map(scan => Scan { ..scan, number: none, pages: scan.pages[1..] })
  paper = paper.front_pages()
  paper.scans.append(inner)
  expect paper.survey().issue_count == 104 and paper.survey().findings == []
}

test "where page numbers run on, an outer page under the wrong year isn't an issue of that year" {
  var paper = papers.running_weekly(numbering: :no_volumes)
  paper.on("1901-12-21").pages = [201, 202, 203]
  paper.scans.push(Scan { ..paper.on("1901-12-21"), date: "1911-12-21", pages: [204] })
  expect paper.findings() == ["1911-12-21 page 204 of no. 51 should be dated 1901-12-21"]
}

test "a page whose date was left blank isn't missing" {
  var paper = daily()
  paper.on("1900-03-01").pages = [1, 3, 4]
  paper.scans.push(Scan { ..paper.on("1900-03-01"), date: "", pages: [2] })
  expect paper.findings() == [" page 2 of vol. 1 no. 52 should be dated 1900-03-01?"]
}

table Misfiling   | date: Str?   | number_by: Int? {
  wrong_day       | "1901-03-03" | 0
  wrong_year      | "1911-03-02" | 0
  impossible_date | "1901-03-92" | 0
  no_date         | ""           | 0
  wrong_number    | none         | 10
  no_number       | none         | none
}

type Leaves = Int where 2 <= it <= 4

test "wherever a page is in its issue, and however it's misfiled, nothing is missing or added" (
  numbering: Numbering,
  leaves: Leaves,
  pages_run_on: Bool,
  misfiling: Misfiling,
  choice: u8,
) {
  var paper = Paper(papers.run_of("Sat", "1900-01-01", "1902-12-31"), numbering)
  for edit scan in paper.scans { scan.pages = pages_to(2 * leaves) }
  if pages_run_on { paper.run_pages_on() }
  page = paper.on("1901-03-02").pages.remove(choice % (2 * leaves))
  host = copy paper.on("1901-03-02")
  number = misfiling.number_by.map(by => by + (host.number else panic("it's numbered")))
  paper.scans.push(Scan { ..host, date: misfiling.date else host.date, number, pages: [page] })

  expect paper.survey().issue_count == paper.scans.size - 1
  expect paper.findings().map(found => found.contains(" page {page} of "))
    == List.filled(if misfiling is :no_number { 0 } else { 1 }, true)
}

test "a thin issue that repeats a number isn't a part of the one before" {
  var paper = Paper(papers.run_of("Sat", "1900-01-01", "1900-12-31"))
  paper.on("1900-03-10").pages = [1, 2]
  paper.on("1900-03-17").pages = [1, 2, 3, 4, 5, 6]
  paper.run_pages_on()
  paper.on("1900-03-10").number = 9
  expect paper.findings() == ["1900-03-10 vol. 1 no. 9 should be vol. 1 no. 10"]
}

test "no. 1 doesn't swallow a whole issue that's typed under its date" {
  var paper = papers.running_weekly("1902-12-31")
  paper.on("1902-01-11").date = "1902-01-04"
  expect paper.report() == """
    156 regular issues and 0 supplements scanned, 0 issues lost.

    Publishing days
      1900-01-06 to 1902-12-27  Sat

    Numbering
      1901-01-05 to 1902-01-04  the numbers restart with each volume (2 times)

    Doubtful dates (1)
      1902-01-04  vol. 3 no. 2 should be dated 1902-01-11 [likely]
          - Sat 1902-01-04 (line 422) is also the date of vol. 3 no. 1
          - by its number it comes after vol. 3 no. 1 of Sat 1902-01-04 (line 418)
          - by its number it comes before vol. 3 no. 3 of Sat 1902-01-18 (line 426)
          - Sat 1902-01-11 is a publishing day with no other issue
          - the two dates differ in only the year, the month or the day

    """
}

test "no. 1 doesn't swallow a month of issues whose dates give no day" {
  var paged_from_one = daily(), paged_through = daily()
  paged_through.run_pages_on()
  for at, scan in daily().scans {
    if not scan.date.starts_with("1901-01") { continue }
    paged_from_one.scans[at].date = "1901-01"
    paged_through.scans[at].date = "1901-01"
  }

  expect paged_through.survey().lost_count() == 0
  expect paged_through.report() == paged_from_one.report()
}

test "blank dates don't make two numbers one issue" {
  var paper = Paper(papers.run_of("Sat", "1900-01-01", "1905-12-31"))
  date = each("", "unknown")
  paper.on("1901-05-04").pages = [1, 2]
  paper.on("1903-08-01").pages = [3, 4]
  for true_date in ["1901-05-04", "1903-08-01"] { paper.on(true_date).date = date }
  expect paper.findings() == [
    "{date} vol. 2 no. 18 lacks pages 3-4?",
    "{date} vol. 4 no. 31 lacks pages 1-2",
    "{date} vol. 2 no. 18 should be dated 1901-05-04?",
    "{date} vol. 4 no. 31 should be dated 1903-08-01?",
  ]
}

test "half of a thick issue is still a part of it, if its wrong number fills no gap" {
  var paper = Paper(papers.run_of("Sat", "1900-01-01", "1902-12-31"))
  (number, is_front) = (each(7, 10, 777), each(false, true))
  paper.on("1901-03-02").pages = if is_front { [5, 6, 7, 8] } else { [1, 2, 3, 4] }
  pages: List<Int> = if is_front { [1, 2, 3, 4] } else { [5, 6, 7, 8] }
  paper.scans.push(Scan { ..paper.on("1901-03-02"), number, pages })
  expect paper.survey().issue_count == 156 and paper.missing_pages() == []
}

type Early = Int where 0 <= it <= 3
type Shared = of_the_other | blank | month_only

test "two issues that share a date are still two, however they're paged" (
  numbering: Numbering,
  pages_run_on: Bool,
  leaves: [Leaves; 4],
  usual: Leaves,
  places: (Early, Early),
  shared: Shared,
) {
  var paper = Paper(papers.run_of("Sat", "1900-01-01", "1902-12-31"), numbering)
  for at, edit scan in paper.scans { scan.pages = pages_to(2 * (leaves.get(at - 52) else usual)) }

  if pages_run_on { paper.run_pages_on() }
  (one, other) = (52 + places.0, 52 + places.1)
  date: Text = match shared {
    :of_the_other => paper.scans[other].date
    :blank => ""
    :month_only => "1901-01"
  }

  // Its thin issues may be called short, but by the same amount.
  thin = paper.missing_pages()
  for at in [one, other] { paper.scans[at].date = date }
  survey = paper.survey()
  expect survey.issue_count == paper.scans.size and survey.lost_count() == 0
  expect papers.named_pages(survey) == thin
}
