// Missing pages where the page numbers run on from one issue to the next.
import ./days { date_of }
import ./papers { Numbering, Paper, Scan, daily, day, pages_to, run_of, running_weekly }

test "page numbers may run on through the volume" {
  var paper = Paper(run_of("Thu", "1900-01-01", "1901-12-31"))
  paper.run_pages_on()
  paper.lose("1900-02-01")
  paper.on("1900-03-01").pages = [33, 36]
  paper.on("1900-04-05").pages = [53, 54]
  expect paper.findings() == [
    "1900-02-01 1 issue lost: vol. 1 no. 5",
    "1900-03-01 vol. 1 no. 9 lacks pages 34-35",
    "1900-04-12 vol. 1 no. 15 or the issue before lacks pages 55-56",
  ]
}

test "an issue that starts on an even page doesn't lack its neighbor's last page" {
  var paper = running_weekly()
  paper.on("1900-02-10").pages = [21, 22, 23]
  paper.on("1900-02-17").pages = [24, 25, 26, 27, 28]
  expect paper.findings() == []
}

test "a supplement between two issues holds its pages" {
  var paper = running_weekly()
  paper.on("1900-02-10").pages = [21, 22]
  paper.scans.push(Scan {
    date: "1900-02-14",
    volume: 1,
    number: none,
    pages: [23, 24],
    kind: "supplement",
  })

  expect paper.findings() == []
}

test "a supplement with an impossible date holds its pages" {
  var paper = running_weekly()
  typed = each("1900-02-30", "1901-02-29", "1800-02-30", "unknown", "")
  paper.split_off_supplement("1900-02-10", typed, if typed > "1901" { 1 } else { each(1, none) })
  expect paper.findings() == ["{typed} supplement has an impossible date"]
}

test "an undated supplement's year or volume keeps it from hiding a leaf of another volume" {
  var paper = running_weekly()
  (typed, volume): (Str, Int?) = each(("1900-02-30", none), ("unknown", 1))
  paper.split_off_supplement("1900-02-10", typed, volume)
  paper.on("1901-02-09").pages = [21, 22]
  expect paper.findings() == [
    "1901-02-16 vol. 2 no. 7 or the issue before lacks pages 23-24",
    "{typed} supplement has an impossible date",
  ]
}

test "an undated supplement doesn't lack its issue's last page, and its own hole is named once" {
  var paper = running_weekly()
  paper.on("1900-02-10").pages = [21]
  typed = each("1900-02-30", "unknown")
  paper.scans.push(Scan {
    date: typed,
    volume: none,
    number: none,
    pages: [22, 24],
    kind: "supplement",
  })

  expect paper.missing_pages() == [23]
}

test "an outer leaf that's listed under the wrong date isn't missing" {
  var paper = running_weekly()
  paper.scans.push(Scan { ..paper.on("1900-02-10"), date: "1800-02-10", pages: [23, 24] })
  paper.on("1900-02-10").pages = [21, 22]
  expect paper.findings() == ["1800-02-10 pages 23-24 of vol. 1 no. 6 should be dated 1900-02-10"]

  // A date that's real, and nothing like the true one, keeps it apart.
  paper.on("1800-02-10").date = "1800-03-17"
  expect paper.findings() == ["1800-03-17 vol. 1 no. 6 fits nowhere in the sequence?"]
}

type Few = Int where 1 <= it <= 7

// What became of one week's issue.
type Fate =
  | whole
  | lost
  | day_off
  | slipped(is_high: Bool)
  | lost_front(pages: Few)
  | lost_back(pages: Few)
  | ends_in_supplement(is_midweek: Bool)
  | ends_in_undated_supplement
  | last_page_misdated

// An issue has four pages unless it has a `length`.
data Week { length: Few?, fate: Fate }

// One volume of a weekly whose page numbers run on. It has whole issues on each side of `weeks`.
fn volume_of(weeks: [Week]) -> Paper {
  plain = List.filled(3, Week { length: none, fate: :whole })
  var scans = List<Scan>(), number = 100, used = 0
  for index, week in plain + weeks.first_items(40) + plain {
    if week.fate is :day_off { continue }
    saturday = day("1900-01-06") + 7 * index
    pages = pages_to(week.length else 4).map(page => used + page)
    used += pages.size
    number += if week.fate is :slipped(is_high) {
      if is_high { 4 } else { 0 }
    } else {
      1
    }

    scan = Scan { date: "{date_of(saturday)}", volume: 1, number, pages }
    body = Scan { ..scan, pages: pages[..pages.size - 1] }
    scans.append(match week.fate {
      :whole | :slipped(_) => [scan]
      :lost | :day_off => []
      :lost_front(count) => [Scan { ..scan, pages: pages[min(count, pages.size)..] }]
      :lost_back(count) => [Scan { ..scan, pages: pages[..max(pages.size - count, 0)] }]
      :ends_in_supplement(is_midweek) => {
        date = date_of(if is_midweek { saturday + 4 } else { saturday })
        [body, Scan { ..scan, date: "{date}", pages: [used], kind: "supplement" }]
      }
      :ends_in_undated_supplement => [
        body,
        Scan { ..scan, date: "{scan.date}x", pages: [used], kind: "supplement" },
      ]
      :last_page_misdated => [body, Scan { ..scan, date: "{scan.date}x", pages: [used] }]
    })
  }

  Paper { scans }
}

test "where page numbers run on, no scanned page is called missing, and none is named twice" (
  weeks: List<Week>,
) {
  paper = volume_of(weeks)
  scanned = paper.scans.flat_map(scan => scan.pages)
  missing = paper.missing_pages()
  expect missing.filter(page => scanned.has(page)) == []
  expect Set.of(missing).size == missing.size
}

test "an issue that fits nowhere holds its pages" {
  paper = volume_of([
    Week { length: none, fate: :slipped(true) },
    Week { length: 1, fate: :last_page_misdated },
    Week { length: none, fate: :slipped(true) },
  ])
  expect paper.missing_pages() == []
}

test "two issues whose page numbers are swapped lack nothing" {
  var paper = running_weekly()
  at = each(1, 5)
  paper.scans[at].pages = pages_to(4).map(page => 4 * at + 4 + page)
  paper.scans[at + 1].pages = pages_to(4).map(page => 4 * at + page)
  expect paper.findings() == []
}

test "a page that's taken for an issue doesn't lack what the rest of its issue holds" {
  fates = each(
    [Fate.day_off, :lost, :last_page_misdated, :day_off, :day_off, :slipped(true)].list(),
    [Fate.last_page_misdated, :day_off, :slipped(false), :last_page_misdated].list(),
  )
  expect volume_of(fates.map(fate => Week { length: none, fate })).missing_pages() == []
}

test "a hole in an inserted supplement is named once" {
  var paper = running_weekly()
  paper.on("1900-02-10").pages = [21, 22]
  paper.scans.push(Scan { ..paper.on("1900-02-10"), pages: [24], kind: "supplement" })
  expect paper.findings() == ["1900-02-10 vol. 1 no. 6 lacks page 23"]
}

test "a wild page number doesn't make the rest of the volume missing" {
  var paper = running_weekly()
  paper.on("1900-02-10").pages = [21, 22, 23, 999]
  paper.on("1901-02-09").pages = [1, 22, 23, 24]
  expect paper.findings()
    == ["1900-02-10 vol. 1 no. 6 lacks pages 24, 209-998", "1901-02-09 vol. 2 no. 6 lacks page 21"]
}

test "page numbers that the printer used twice don't hide a lost leaf" {
  var paper = running_weekly("1900-12-31")
  for edit scan in paper.scans {
    if scan.date > "1900-10" { scan.pages = scan.pages.map(page => page - 100) }
  }

  paper.on("1900-10-13").pages = [61, 62]
  expect paper.findings() == ["1900-10-20 vol. 1 no. 42 or the issue before lacks pages 63-64"]
}

test "a leaf is named once where the paper begins to run its page numbers on" {
  var paper = running_weekly()
  for edit scan in paper.scans {
    if scan.date < "1901" { scan.pages = pages_to(4) }
  }

  paper.on("1901-01-05").pages = [1, 2]
  expect paper.missing_pages() == [3, 4]
}

test "three issues are enough to show that page numbers run on, wherever they stand" (
  before: Few,
  running: Few,
  after: u8,
) {
  due = run_of("Sat", "1900-01-01", "1900-12-31")
  var paper = Paper(due[..before - 1 + running + 2 + after % 7])
  for n in 0..running + 2 {
    paper.scans[before - 1 + n].pages = pages_to(4).map(page => 4 * n + page)
  }

  expect paper.missing_pages() == []
}

// The last six issues of one volume, and the first six of the next.
fn new_year() -> Paper {
  var paper = running_weekly("1901-02-09")
  paper.lose("1900-01-01", "1900-11-17")
  paper
}

test "page numbers can start again in a listing of two or three issues" {
  var paper = new_year()
  (from, to) = each((5, 7), (4, 7), (5, 8))
  paper.scans = paper.scans[from..to]
  expect paper.findings() == []

  paper.on("1901-01-05").pages = [3, 4]
  expect paper.findings() == ["1901-01-05 vol. 2 no. 1 lacks pages 1-2"]
}

test "among three issues, page numbers can start again after a very short volume, or on their own" {
  rows = each(
    [(1, 1, 1), (2, 1, 1), (2, 2, 5)].list(),
    [(1, 1, 1), (1, 2, 5), (2, 1, 1)].list(),
    [(1, 26, 101), (1, 27, 1), (1, 28, 5)].list(),
  )
  var paper = Paper(run_of("Sat", "1900-01-01", "1900-01-20"))
  for at, (volume, number, first) in rows {
    pages = pages_to(4).map(page => first - 1 + page)
    paper.scans[at] = Scan { date: paper.scans[at].date, volume, number, pages }
  }

  expect paper.missing_pages() == []
}

type Year = Int where 1 <= it <= 4

// An issue from the spring of one of a weekly's later years.
data Survivor { year: Year, week: Few }

test "a volume's only survivor doesn't lack the pages of its lost issues" {
  var paper = running_weekly("1903-12-31", each(Numbering.all))
  paper.scans.retain(scan => "06-01" <= scan.date[5..] <= "06-07")
  expect paper.missing_pages() == []
}

test "however few whole issues survive, none lacks a page" (
  numbering: Numbering,
  survivors: List<Survivor>,
) {
  var paper = running_weekly("1904-12-31", numbering)
  kept = [3, 4].list() + survivors.map(it => 52 * it.year + it.week + 13)
  paper.scans =
    List.filled_by(paper.scans.size, at => at).filter(at => kept.has(at)).map(at => paper.scans[at])
  expect paper.missing_pages() == []
}

test "an issue at which page numbers start again begins at page 1" {
  var paper = new_year()
  paper.on("1901-01-05").pages = [3, 4]
  expect paper.details(:missing_pages) == [
    "1901-01-05 vol. 2 no. 1 lacks pages 1-2",
    "the listing has pages 3-4 (from line 26)",
    "page numbers start again with this issue",
  ]
}

test "the last issue of a volume is judged by its length" {
  var paper = new_year()
  paper.on("1900-12-29").pages = [205, 206]
  expect paper.details(:missing_pages) == [
    "1900-12-29 vol. 1 no. 52 lacks pages 207-208?",
    "the listing has pages 205-206 (from line 22)",
    "8 of the 8 nearest similar issues have 4 pages",
  ]
}

test "a short issue before a gap lacks its last pages" {
  var paper = running_weekly("1900-03-24")
  paper.on("1900-02-10").pages = [21, 22, 23]
  paper.lose("1900-02-17")
  expect paper.details(:missing_pages) == [
    "1900-02-10 vol. 1 no. 6 lacks page 24",
    "the listing has pages 21-23 (from line 22)",
    "8 of the 8 nearest similar issues have 4 pages",
    "it ends on the front of a leaf",
  ]
}

test "a short issue after a gap lacks its first pages" {
  var paper = running_weekly("1900-03-24")
  paper.lose("1900-02-10")
  paper.on("1900-02-17").pages = [27, 28]
  expect paper.details(:missing_pages) == [
    "1900-02-17 vol. 1 no. 7 lacks pages 25-26?",
    "the listing has pages 27-28 (from line 22)",
    "8 of the 8 nearest similar issues have 4 pages",
  ]
}

test "the pages between two neighbors are missing, even if the numbering slips there" {
  var paper = running_weekly("1900-03-24")
  paper.on("1900-02-10").pages = [21, 22]
  paper.slip("1900-02-17", "1900-03-24", -1)
  expect paper.details(:missing_pages) == [
    "1900-02-17 vol. 1 no. 6 or the issue before lacks pages 23-24",
    "the listing has pages 25-28 (from line 24)",
    "page numbers run on from issue to issue, and vol. 1 no. 6 of Sat 1900-02-10 (line 22) ends at page 22",
  ]
}

test "the pages of a volume's lost first issue aren't missing from its second" {
  var paper = new_year()
  paper.lose("1901-01-05")
  expect paper.findings() == ["1901-01-05 1 issue lost: vol. 2 no. 1"]
}

// Where an issue stands in a weekly that's listed from November to March.
table Place     | date: Str {
  listing_start | "1900-11-03"
  mid_volume    | "1900-12-01"
  volume_end    | "1900-12-29"
  volume_start  | "1901-01-05"
  listing_end   | "1901-03-30"
}

// What happened in the week before or after it.
table Trouble   | loses_issue: Bool | slips_by: Int {
  nothing       | false             | 0
  loss          | true              | 0
  repeat        | false             | -1
  jump          | false             | 5
  possible_loss | true              | 5
}

type Leaves = Int where 2 <= it <= 4

test "where issues are all of one length, a lost leaf is reported wherever it stands" (
  numbering: Numbering,
  leaves: Leaves,
  place: Place,
  trouble: Trouble,
  is_before: Bool,
  choice: u8,
) {
  var paper = Paper(run_of("Sat", "1900-01-01", "1901-03-30"), numbering)
  for edit scan in paper.scans { scan.pages = pages_to(2 * leaves) }
  paper.run_pages_on()
  paper.lose("1900-01-01", "1900-10-31")

  beside = "{date_of(day(place.date) + if is_before { -7 } else { 7 })}"
  lost_pages = paper.scans.filter(scan => scan.date == beside).flat_map(scan => scan.pages)
  if trouble.loses_issue { paper.lose(beside) }
  last = if place.date < "1901" and numbering != :continuous { "1900-12-31" } else { "1901-12-31" }
  paper.slip(if is_before { place.date } else { beside }, last, trouble.slips_by)

  // Twice, the lost issue's own pages are named. A jump that only one issue carries is read as a
  // misprint after a day off, and a volume begins at page 1 unless an issue is counted as lost.
  is_uncounted_first = beside == Place.volume_start.date and paper.survey().lost_count() == 0
  if trouble is :possible_loss and (paper.details(:gap).is_empty() or is_uncounted_first) {
    expect paper.missing_pages() == lost_pages
    return
  }

  expect paper.missing_pages() == []

  pages = copy paper.on(place.date).pages
  leaf = choice % leaves
  paper.on(place.date).pages.remove_range(2 * leaf, 2 * leaf + 2)

  // With a gap on one side and no neighbor on the other, the leaf is taken to be the last.
  is_alone = trouble.loses_issue
    and if is_before { place is :volume_end | :listing_end } else { place is :listing_start }
  front = if is_alone and leaf == 0 { pages[0] + 2 * leaves } else { pages[2 * leaf] }
  expect paper.missing_pages() == [front, front + 1]
}

test "page numbers can start again without a new volume" {
  var paper = running_weekly()
  for edit scan in paper.scans {
    if "1900-07" < scan.date < "1901" { scan.pages = scan.pages.map(page => page - 104) }
  }

  paper.on("1900-06-30").pages = [101, 102]
  paper.on("1900-07-07").pages = [4]
  expect paper.findings()
    == ["1900-06-30 vol. 1 no. 26 lacks pages 103-104?", "1900-07-07 vol. 1 no. 27 lacks pages 1-3"]
}

test "pages that are reported at an issue's other end count toward its length" {
  var paper = running_weekly()
  paper.on("1900-01-06").pages = [1, 2]
  paper.on("1900-12-29").pages = [207, 208]
  paper.on("1901-01-05").pages = [3]
  paper.lose("1901-01-12")
  paper.on("1901-01-19").pages = [10]
  expect paper.findings() == [
    "1901-01-12 1 issue lost: vol. 2 no. 2",
    "1900-01-13 vol. 1 no. 2 or the issue before lacks pages 3-4",
    "1900-12-29 vol. 1 no. 52 or the issue before lacks pages 205-206",
    "1901-01-05 vol. 2 no. 1 lacks pages 1-2",
    "1901-01-05 vol. 2 no. 1 lacks page 4",
    "1901-01-19 vol. 2 no. 3 lacks page 9",
    "1901-01-26 vol. 2 no. 4 or the issue before lacks pages 11-12",
  ]
}

test "two short issues don't both lack the leaf in a gap between them" {
  var paper = running_weekly()
  paper.on("1900-02-10").pages = [21, 22]
  paper.lose("1900-02-17")
  paper.on("1900-02-24").pages = [25, 26]
  for edit scan in paper.scans {
    if "1900-03" < scan.date < "1901" { scan.pages = scan.pages.map(page => page - 6) }
  }

  expect paper.missing_pages() == [23, 24]
}

test "a supplement can fill a short issue's open end, but doesn't hide a leaf lost from the other" {
  var paper = running_weekly()
  paper.scans.push(Scan { ..paper.on("1900-12-29"), pages: [207, 208], kind: "supplement" })
  paper.on("1900-12-29").pages = [205, 206]
  paper.lose("1901-12-14")
  paper.on("1901-12-21").pages = [203, 204]
  paper.scans.push(Scan { ..paper.on("1901-12-21"), pages: [205, 206], kind: "supplement" })
  paper.on("1901-12-28").pages = [207, 208, 209, 210]
  expect paper.missing_pages() == [201, 202]
}

test "an issue of the usual length beside a gap lacks nothing, even if that length is odd" {
  var paper = Paper(run_of("Sat", "1900-01-01", "1900-12-31"))
  length = each(1, 3, 4)
  for edit scan in paper.scans { scan.pages = pages_to(length) }
  paper.run_pages_on()
  paper.lose(each("1900-02-10", "1900-02-17"))
  expect paper.missing_pages() == []
}

test "a usual holiday beside a slip leaves the pages between to its neighbors" {
  var paper = daily(["12-25"])
  paper.run_pages_on()
  paper.slip("1901-12-26", "1901-12-31", 1)
  paper.on("1901-12-24").pages.truncate(2)
  expect paper.details(:missing_pages)[0].contains("or the issue before lacks")
}
