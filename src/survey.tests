// Whole papers, damaged at random. The tests know what was done to each, and so what must be found.
import random
import ./days { Day, date_of }
import ./finding { Kind }
import ./papers { Numbering, Paper, Scan, day, listing_of, run_of, six_days, survey_of }

table Frequency | weekdays: Str             | last_year: Int {
  weekly        | "Sat"                     | 1907
  twice_weekly  | "Tue Fri"                 | 1903
  daily         | "Mon Tue Wed Thu Fri Sat" | 1901
}

type Amount = Int where 1 <= it <= 4

type Mishap =
  | day_off
  | loss(count: Amount)
  | misprint(by: Amount)
  | slip(by: Amount, is_high: Bool, length: Amount)
  | wrong_century
  | impossible_date
  | lost_page
  | supplement

// Mishaps are this many issues apart, and clear of New Year, so that each has only one reading.
const spacing = 16

fn places(due: [Day]) -> List<Int> {
  List
    .filled_by(due.size / spacing - 1, n => (n + 1) * spacing)
    .filter(at => date_of(due[at - 8]).year == date_of(due[at + 8]).year)
}

test "each mishap is found for what it is, and nothing else is" (
  frequency: Frequency,
  numbering: Numbering,
  mishaps: List<Mishap>,
  seed: u16,
) {
  due = run_of(frequency.weekdays, "1900-01-01", "{frequency.last_year}-12-31")
  var rng = random.new(seed)
  chosen = rng.sample(places(due), min(mishaps.size, places(due).size))
  days_off =
    List.filled_by(chosen.size, n => n).filter(n => mishaps[n] is :day_off).map(n => due[chosen[n]])
  var paper = Paper(due.filter(it => not days_off.has(it)), numbering)
  var expected = List<(Int, Text, Int)>()
  for n, at in chosen {
    dates = due[at..at + 8].map(it => "{date_of(it)}")
    if inflict(edit paper, mishaps[n], dates) is some((kind, date, lost)) {
      expected.push((Int(kind), date, lost))
    }
  }

  expect paper.survey().findings.map(it => (Int(it.kind), it.date, Int(it.lost)))
    == expected.sorted()
}

// Returns the kind, the date and the count of lost issues that should be reported.
fn inflict(edit paper: Paper, mishap: Mishap, dates: [Text]) -> (Kind, Text, Int)? {
  date = dates[0]
  match mishap {
    :day_off => (:skipped_date, date, 0)
    :loss(count) => {
      paper.lose(date, dates[count - 1])
      (:gap, date, count)
    }
    :misprint(by) => {
      // None of these lands on the number of a lost issue, which would give it two readings.
      paper.slip(date, date, [1, 8, 40, 1000][by - 1])
      (:misprint, date, 0)
    }
    :slip(by, is_high, length) => {
      paper.slip(date, dates[length], if is_high { by } else { -by })
      (:slip, date, 0)
    }
    :wrong_century => {
      paper.on(date).date = "10{date[2..]}"
      (:doubtful_date, "10{date[2..]}", 0)
    }
    :impossible_date => {
      // A 93rd day would sort inside the range of dates that a later mishap acts on.
      paper.on(date).date = "{date[..5]}9{date[6..]}"
      (:doubtful_date, "{date[..5]}9{date[6..]}", 0)
    }
    :lost_page => {
      paper.on(date).pages.remove(1)
      (:missing_pages, date, 0)
    }
    :supplement => {
      paper.scans.push(Scan { ..paper.on(dates[1]), date, kind: "supplement" })
      none
    }
  }
}

test "however dates are skipped, unbroken numbers lose nothing" (
  pauses: List<u8>,
  numbering: Numbering,
) {
  var due = [day("1900-01-01")].list()
  for pause in pauses { due.push(due[due.size - 1] + 1 + pause % 40) }
  expect Paper(due, numbering).survey().lost_count() == 0
}

// Few values, so that rows often collide.
type Small = Int where 0 <= it <= 12
data Junk { day: Small, year: Small, volume: Small, number: Small, page: Amount }

table year_of(choice: Small) -> Str {
  0    => "1890"
  1    => "1901"
  2    => "19x0"
  else => "1900"
}

fn Junk.row(self, kind: Str) -> Text {
  volume = if @volume == 12 { "" } else { "{max(@volume - 8, 1)}" }
  number = match @number {
    11 => "3-4"
    12 => ""
    else => "{@number}"
  }

  "{year_of(@year)}-01-{(@day + 1).zero_pad(2)},{volume},{number},{@page},{kind}"
}

fn junk_rows(junk: [Junk]) -> List<Text> { junk.map(it => it.row("")) + ["1900-01-06,1,5,1,"] }

fn verdicts(findings: [Finding]) -> List<Text> {
  findings.map(it => "{it.kind} {it.date} {it.summary} {it.confidence} {it.lost}")
}

test "the order of the rows changes nothing" (
  junk: List<Junk>,
  supplements: List<Junk>,
  seed: u16,
) {
  rows = junk_rows(junk) + supplements.map(it => it.row("supplement"))
  var shuffled = copy rows, rng = random.new(seed)
  rng.shuffle(edit shuffled)
  expect verdicts(survey_of(shuffled).findings) == verdicts(survey_of(rows).findings)
}

// The claims start from the issues as placed, so none of them would notice one that was dropped.
test "joining and placing issues neither drops a scanned page nor counts it twice" (
  junk: List<Junk>,
) {
  listed = listing_of(junk_rows(junk)).issues
  placed = placing.rejoin_and_place(listed)
  issues = placed.entries.map(entry => entry.issue) + placed.unplaced
  parts = issues + issues.flat_map(issue => issue.fragments)
  expect parts.map(it => it.line).sorted() == listed.map(it => it.line).sorted()
  expect issues.flat_map(it => it.pages).sorted() == listed.flat_map(it => it.pages).sorted()
}

test "supplements change no count, gap or slip" (junk: List<Junk>, supplements: List<Junk>) {
  plain = survey_of(junk_rows(junk))
  mixed = survey_of(junk_rows(junk) + supplements.map(it => it.row("supplement")))
  expect mixed.issue_count == plain.issue_count and mixed.periods == plain.periods
  expect verdicts(of_regular_issues(mixed)) == verdicts(of_regular_issues(plain))
}

// Supplements have their own pages and dates to get wrong.
fn of_regular_issues(survey: Survey) -> List<Finding> {
  survey.findings.filter(
    it => it.kind != :missing_pages and not it.summary.starts_with("supplement")
  )
}

test "the ends of the calendar and of the numbers are safe" {
  (first, last) = (each("0000-01-01", "9999-12-29"), each("9999-12-31", "never"))
  (low, high) = (each("0", "999999998", ""), each("0", "999999999", ""))
  rows = ["{first},0,{low},1,", "9999-12-30,0,999999999,999999999,", "{last},999999999,{high},1,"]
  expect survey_of(rows).issue_count == 3
}
