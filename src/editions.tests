import ./days { date_of, is_sunday }
import ./papers { Numbering, Paper, day, edition_columns, listing_of, run_of, series_of, six_days }

// Each edition is written as "name day:number …", with days of January 1900.
fn series_in(editions: [Str]) -> List<Text> {
  var rows = List<Text>()
  for edition in editions {
    words = edition.words().list()
    for word in words[1..] {
      (day_of_month, number) = word.cut(':')
      rows.push("1900-01-{day_of_month.pad_start(2, '0')},,{number else ""},1,,{words[0]}")
    }
  }

  join(listing_of(rows, edition_columns).issues).map(names => names.join(" + "))
}

test "editions are ranked by their issues, and then by name" {
  expect series_in(["c 1:1 2:2", "b 1:1 2:2", "a 1:1", "d 1:1 2:2 3"]) == ["d", "b", "c", "a"]
}

test "editions that share one count are one series" {
  expect series_in(["daily 5:5 6:6 8:8 9:9", "sunday 7:7"]) == ["daily + sunday"]
  expect series_in(["morning 1:1 2:3 3:5", "evening 1:2 2:4"]) == ["morning + evening"]
}

test "editions with the same numbers, or their own, stay apart" {
  expect series_in(["morning 1:1 2:2 3:3 4:4", "evening 1:1 2:2 3:3"]) == ["morning", "evening"]
  expect series_in(["morning 1:1 2:2-3 4:4", "evening 2:2", "late 3:3"]).size == 3
  expect series_in(["daily 5:305 6:306 8:307", "sunday 7:2"]) == ["daily", "sunday"]
}

test "an edition only joins another that has a place for over half of its dated, numbered issues" {
  daily = "daily 1:1 2:2 4:4 5:5 7:7 8:8 9:9 10:10"
  expect series_in([daily, "other 3:3 20:20"]) == ["daily", "other"]
  expect series_in([daily, "other 3:3 6:6 20:20 21 22 99:23"]) == ["daily + other"]
}

test "an edition only joins another if over half of its issues beside that one's are in step" {
  expect series_in(["a 1:1 2:2 3:3 20:20 21:21", "b 6:6 13:13 19:19"]) == ["a + b"]
  expect series_in(["a 1:1 2:2 3:3 20:20 21:21", "b 6:4 13:5 19:6"]) == ["a", "b"]
  expect series_in(["a 1:1 2:2 3:3 20:20 21:21", "b 4:4 5:5 6:6"]) == ["a + b"]
}

test "an edition joins the series of the first edition that fits" {
  expect series_in(["a 1:1 3:3 4:4", "b 1:1 3:3", "c 2:2"]) == ["a + c", "b"]
  expect series_in(["a 1:1 2:2 5:5 6:6", "b 3:3 4:4 9:9", "c 8:8", "d 1:50 2:51"])
    == ["a + b + c", "d"]
}

test "an edition with no dated, numbered issue joins the first of all" {
  expect series_in(["a 1:1 2:2 3:3", "b 1:1 2:2", "c 1 99:5"]) == ["a + c", "b"]
}

test "if the first edition has no dated, numbered issue, the first that has one joins it" {
  expect series_in(["a 1 2 3 4", "b 1 2 3", "c 1:1 2:2", "d 1:1"]) == ["a + b + c", "d"]
}

// Few values, so that dates and numbers often tie.
type Small = Int where 1 <= it <= 6
data Drawn { edition: Small, day: Small, volume: Small, number: Small }

// README.md's rule for joining editions, with no search and no shortcut. It has its own numbers, so
// that one mistake can't change both it and the code.
fn plain_series(drawn: [Drawn]) -> List<List<Text>> {
  var editions = Set.of(drawn).keys().group_by(it => it.edition).values()
  editions.sort_by(own => (-own.size, own[0].edition))
  var leaders = List<Int>()
  for at, own in editions {
    host = editions[..at].find_where(other => {
      2 * own.count(it => is_plainly_within(it, other)) > own.size
        and plainly_keeps_step(own, other)
    })

    leaders.push(host.map(it => leaders[it]) else at)
  }

  List
    .filled_by(editions.size, at => at)
    .group_by(at => leaders[at])
    .map((_, members) => members.map(at => "e{editions[at][0].edition}"))
}

fn is_plainly_within(issue: Drawn, other: [Drawn]) -> Bool {
  sorted = other.sorted_by(it => (it.day, it.number))
  List.filled_by(sorted.size - 1, at => (sorted[at], sorted[at + 1])).any(((one, next)) => {
    one.number < issue.number < next.number and one.day <= issue.day <= next.day
  })
}

fn plainly_keeps_step(own: [Drawn], other: [Drawn]) -> Bool {
  all = (other + own).sorted_by(it => (it.day, it.number))
  meetings = List
    .filled_by(all.size - 1, at => (all[at], all[at + 1]))
    .filter(((one, next)) => one.edition != next.edition)
  clashes = meetings.filter(((one, next)) => {
    not (one.number < next.number <= one.number + 2 * (next.day - one.day + 1))
  })

  2 * count_among(own, clashes) < count_among(own, meetings)
}

fn count_among(own: [Drawn], pairs: [(Drawn, Drawn)]) -> Int {
  own.count(it => pairs.any(((one, next)) => it == one or it == next))
}

test "the series are those of a plain reading of the rule for joining editions" (
  first: Drawn,
  others: List<Drawn>,
) {
  drawn = others + [first]
  rows = drawn.map(it => {
    "{date_of(day("1900-01-01") + it.day)},{it.volume},{it.number},1,,e{it.edition}"
  })

  expect join(listing_of(rows, edition_columns).issues) == plain_series(drawn)
}

type Week = Int where 1 <= it <= 50
type Loss { first: Week, weeks: Week }

// Takes out the issues of some weeks of 1900, apart from any Sundays.
fn Paper.suffer(edit self, loss: Loss) {
  (first, end) = (day("1900-01-01") + 7 * loss.first, day("1900-12-24"))
  @scans.retain(scan => {
    is_sunday(scan.date) or not (first <= day(scan.date) < min(first + 7 * loss.weeks, end))
  })
}

test "an edition with its own count changes nothing that the daily has lost" (
  numbering: Numbering,
  loss: Loss,
  is_on_sundays: Bool,
  head_start: u8,
) {
  var daily = Paper(run_of(six_days, "1900-01-01", "1901-12-31"), numbering).front_pages()
  daily.suffer(loss)
  due = run_of(if is_on_sundays { "Sun" } else { "Sat" }, "1900-01-01", "1900-12-31")
  var weekly = Paper(due, numbering).front_pages()
  weekly.slip("1900", "1901", numbers: head_start)
  expect series_of(daily.rows_as("daily") + weekly.rows_as("weekly"))
      .map(it => (it.name, it.survey.lost_count()))
    == [("daily", 626 - daily.scans.size), ("weekly", 0)]
}

test "Sundays that share the count join, however many weekdays are lost around them" (
  numbering: Numbering,
  loss: Loss,
  survive_only_there: Bool,
) {
  var paper = Paper(run_of("{six_days} Sun", "1900-01-01", "1901-12-31"), numbering).front_pages()
  paper.suffer(loss)
  if survive_only_there {
    dates = Set.of(paper.scans.map(scan => day(scan.date)))
    paper.scans.retain(scan => not (is_sunday(scan.date) and dates.has(day(scan.date) - 1)))
  }

  expect series_of(paper.rows_as(""), tells_sundays: true)
      .map(it => (it.name, it.survey.lost_count()))
    == [("main + sunday", 730 - paper.scans.size)]
}
