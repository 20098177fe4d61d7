// Five years of a paper that may change its rhythm and keep a holiday, with mishaps at the places
// where they're hardest to read. The test knows what was done, and so what must be found.
import ./days { Day, date_of }
import ./finding { Kind }
import ./papers { Numbering, Paper, Scan, day, named_pages, pages_to, run_of }

table Frequency | weekdays: Str {
  weekly        | "Fri"
  twice_weekly  | "Tue Fri"
  thrice_weekly | "Tue Thu Sat"
  daily         | "Mon Tue Wed Thu Fri Sat"
}

type Leaves = Int where 2 <= it <= 4

data Title {
  early: Frequency,
  late: Frequency,
  keeps_good_friday: Bool,
  numbering: Numbering,
  leaves: Leaves,
  pages_run_on: Bool,
}

// A third New Year is left out, since a day that's empty in three years is a usual holiday.
table Site      | date: Str {
  first_summer  | "1904-06-10"
  second_volume | "1905-01-01"
  good_friday   | "1906-04-13"
  third_autumn  | "1906-11-01"
  new_rhythm    | "1907-07-01"
  fifth_volume  | "1908-01-01"
  last_autumn   | "1908-09-10"
}

const good_fridays: List<Text> = [
  "1904-04-01", "1905-04-21", "1906-04-13", "1907-03-29", "1908-04-17",
]

type Amount = Int where 1 <= it <= 4

// A second slip begins while the first is still carried.
type Overlap = alone | nested | crossing | recounted_together

type Mishap =
  | day_off
  | loss(count: Amount)
  | misprint(by: Amount)
  | slip(by: Amount, is_high: Bool, length: Amount, overlap: Overlap)
  | wrong_century
  | impossible_date
  | lost_leaf(choice: Amount)
  | numbered_supplement
  | last_leaf_in_supplement(is_dated: Bool)

type Offset = Int where -4 <= it <= 4

// It strikes `offset` issues after its site.
data Strike { offset: Offset, mishap: Mishap }
data Event { site: Site, strike: Strike }

// A finding's kind, its date and its count of lost issues.
type Verdict = (Int, Text, Int)

data History {
  title: Title,
  paper: Paper,
  verdicts: List<Verdict> = [],
  lost_pages: List<Int> = [],
}

test "in any kind of paper, each mishap is found for what it is, wherever it falls" (
  title: Title,
  strikes: [Strike?; 7],
) {
  set_time_limit(120s)
  events = Site.all.filter_map(site => strikes[Int(site)].map(strike => Event { site, strike }))
  history = History(title, events)
  survey = history.paper.survey()
  found = survey.findings.filter(it => not it.kind.is_routine and it.kind != :missing_pages)
  expect found.map(it => verdict(it.kind, it.date, it.lost)).sorted() == history.verdicts.sorted()
  expect survey.lost_count() == history.verdicts.sum(it => it.2)
  expect named_pages(survey) == history.lost_pages.sorted()
}

// Nothing shows on which day the rhythm changed, so a gap there is only dated to the year.
fn verdict(kind: Kind, date: Str, lost: Int) -> Verdict {
  (Int(kind), if kind is :gap and "1907-05" < date < "1907-10" { "1907" } else { date }, lost)
}

fn Title.due(self) -> List<Day> {
  due = run_of(@early.weekdays, "1904-01-01", "1907-06-30")
    + run_of(@late.weekdays, Site.new_rhythm.date, "1908-12-31")

  // It takes several years to make a holiday usual.
  has_holiday = @keeps_good_friday and [@early, @late].all(it => it.weekdays.contains("Fri"))
  due.filter(it => not (has_holiday and good_fridays.has("{date_of(it)}")))
}

fn Event.day_in(self, due: [Day]) -> Day {
  due[due.partition_point(it => it < day(@site.date)) + @strike.offset]
}

// `events` are at different sites.
fn History.new(title: Title, events: [Event]) -> History {
  due = title.due()
  days_off = events.filter(it => it.strike.mishap is :day_off).map(it => it.day_in(due))
  printed = due.filter(it => not days_off.has(it))
  var history = History { title, paper: Paper(printed, title.numbering) }
  for edit scan in history.paper.scans { scan.pages = pages_to(2 * title.leaves) }
  if title.pages_run_on { history.paper.run_pages_on() }
  for event in events {
    struck = event.day_in(due)
    history.inflict(event, "{date_of(struck)}", printed.partition_point(it => it < struck))
  }

  history
}

fn History.expect_finding(edit self, kind: Kind, date: Str, lost: Int = 0) {
  @verdicts.push(verdict(kind, date, lost))
}

// The first of the issues from `from` to `to` at which the numbers restart.
fn History.restart_among(self, from: Int, to: Int) -> Int? {
  if @title.numbering is :continuous { return none }
  for at in from..=to {
    if @paper.scans[at].date[..4] != @paper.scans[at - 1].date[..4] { return at }
  }

  none
}

// `at` is the position of the issue of `date`, or after a day off, of the next one.
fn History.inflict(edit self, event: Event, date: Str, at: Int) {
  scan = copy @paper.scans[at]
  match event.strike.mishap {
    :day_off => if @restart_among(at, at) is not none { @expect_finding(:gap, date) }
    :loss(count) => @lose(at, at + count)
    :misprint(by) => {
      @paper.scans[at].number = scan.number.map(number => number + [1, 8, 40, 1000][by - 1])
      @expect_finding(:misprint, date)
    }
    :slip(by, is_high, length, overlap) => {
      // A jump on the very day that the rhythm changes can't be told from a loss, so these span it.
      (from, gap) = if event.site is :new_rhythm { (at - 10, 20) } else { (at, length + 1) }
      (first_end, second_end) = match overlap {
        :alone => (from + gap, 0)
        :nested => (from + gap + 4, from + gap + 2)
        :crossing => (from + gap + 2, from + gap + 4)
        :recounted_together => (from + gap + 2, from + gap + 2)
      }

      @slip(from, first_end, by, is_high)
      if overlap is not :alone { @slip(from + gap, second_end, 5 + length, by % 2 == 0) }
    }
    :wrong_century => @misdate(at, "10{date[2..]}")
    :impossible_date => @misdate(at, "{date[..5]}9{date[6..]}")
    :lost_leaf(choice) => {
      front = 2 * (choice % @title.leaves)
      @paper.scans[at].pages.remove_range(front, front + 2)
      @lost_pages.extend(scan.pages[front..front + 2])
    }
    :numbered_supplement => {
      number = scan.number.map(number => number + 1)
      @paper.scans.push(Scan { ..scan, number, pages: [1, 2], kind: "supplement" })
    }
    :last_leaf_in_supplement(is_dated) => {
      pages = @paper.scans[at].pages.split_off(scan.pages.size - 2)
      typed = if is_dated { "{date}" } else { "{date}x" }
      @paper.scans.push(Scan { ..scan, date: typed, pages, kind: "supplement" })
      if not is_dated { @expect_finding(:doubtful_date, typed) }
    }
  }
}

// Numbers that restart can't show that the old volume's last issues are lost.
fn History.lose(edit self, from: Int, to: Int) {
  counted = @restart_among(from, to) else from
  if from < counted { @expect_finding(:gap, @paper.scans[from].date) }
  if counted < to {
    @expect_finding(:gap, @paper.scans[counted].date, to - counted)
  }

  for at in from..to { @paper.scans[at].pages = [] }
}

// A restart ends a slip, and no number is below 1.
fn History.slip(edit self, from: Int, to: Int, size: Int, is_high: Bool) {
  end = @restart_among(from + 1, to) else to
  by = if is_high or (@paper.scans[from].number else 0) <= size { size } else { -size }
  for edit scan in @paper.scans[from..end] { scan.number = scan.number.map(number => number + by) }
  @expect_finding(if end - from == 1 { :misprint } else { :slip }, @paper.scans[from].date)
}

fn History.misdate(edit self, at: Int, typed: Str) {
  @paper.scans[at].date = typed
  @expect_finding(:doubtful_date, typed)
}
