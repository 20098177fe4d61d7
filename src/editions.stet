// Ranks a listing's editions, and finds those that share one count. It sees no supplement.
import ./label { Mark }
import ./listing { Issue }

// A shared count rises by no more than a morning and an evening issue each day.
const most_numbers_a_day = 2

// `marks` are those of its dated, numbered issues, in order of date and then of number.
data Edition { name: Text, issue_count: Size, marks: List<Mark> }

spec fn are_by_date(marks: [Mark]) -> Bool {
  every at in 0..marks.size {
    every later in at..marks.size { marks[at].day <= marks[later].day }
  }
}

// Two neighbors have a lower number on or before its date, and a higher one on or after it.
spec fn is_within(mark: Mark, marks: [Mark]) -> Bool {
  any at in 1..marks.size {
    marks[at - 1].day <= mark.day <= marks[at].day
      and marks[at - 1].label.last < mark.label.number
      and mark.label.last < marks[at].label.number
  }
}

spec fn is_mostly_within(edition: Edition, other: Edition) -> Bool {
  2 * edition.marks.count(mark => is_within(mark, other.marks)) > edition.marks.size
}

spec fn may_join(edition: Edition, other: Edition) -> Bool {
  is_mostly_within(edition, other) and keeps_step(edition.marks, other.marks)
}

// The editions of each series. Both the series and their editions are in order of rank.
pub fn join(issues: [Issue]) -> List<List<Text>> {
  ranked = rank(issues)
  var series = List<List<Text>>(), series_of = List<Int>()
  for at, edition in ranked {
    if host_of(edition, ranked[..at]) is some(host) {
      series[series_of[host]].push(edition.name)
      series_of.push(series_of[host])
    } else {
      series_of.push(series.size)
      series.push([edition.name])
    }
  }

  series
}

fn rank(issues: [Issue]) -> List<Edition> {
  claim every edition in result { are_by_date(edition.marks) }

  var editions = issues.group_by(issue => issue.edition).map((name, own) => {
    var marks = own.filter_map(issue => issue.mark())
    marks.sort_by(mark => (mark.day, mark.label.number, mark.label.last))
    Edition { name, issue_count: own.size, marks }
  })

  editions.sort_by(edition => (-edition.issue_count, edition.name[..]))
  editions
}

// The position of the one that an edition joins, among those that are ranked above it.
fn host_of(edition: Edition, above: [Edition]) -> Int? {
  proved require every other in above { are_by_date(other.marks) }
  claim if not edition.marks.is_empty() and any other in above { not other.marks.is_empty() } {
    (if result is some(host) { 0 <= host < above.size and may_join(edition, above[host]) })
      and every at in 0..(result else above.size) { not may_join(edition, above[at]) }
  }

  if above.is_empty() { return none }

  // A series needs a mark to learn from, so if the first has none, it takes the first that has.
  if edition.marks.is_empty() or above.all(other => other.marks.is_empty()) { return 0 }
  above.find_where(other => shares_count(edition, other))
}

fn shares_count(edition: Edition, other: Edition) -> Bool {
  proved require are_by_date(other.marks)
  claim result == may_join(edition, other)

  2 * edition.marks.count(mark => falls_within(mark, other.marks)) > edition.marks.size
    and keeps_step(edition.marks, other.marks)
}

// A long loss leaves a place for almost any number. So of the marks that come just before or after
// one of the others, over half must also be in step with them.
fn keeps_step(marks: [Mark], others: [Mark]) -> Bool {
  places = marks.map(mark => {
    others.partition_point(it => (it.day, it.label.number) <= (mark.day, mark.label.number))
  })

  var lead = 0
  for at, mark in marks {
    before = if places.get(at - 1) == places[at] { none } else { others.get(places[at] - 1) }
    after = if places.get(at + 1) == places[at] { none } else { others.get(places[at]) }
    if before is none and after is none { continue }
    lead += if are_in_step(before, mark) and are_in_step(mark, after) { 1 } else { -1 }
  }

  lead > 0
}

// Whether the number rises, and by no more than the days allow. Both days count.
fn are_in_step(before: Mark?, after: Mark?) -> Bool {
  (some(first), some(second)) = (before, after) else return true
  0 < second.label.number - first.label.last <= most_numbers_a_day * (second.day - first.day + 1)
}

fn falls_within(mark: Mark, marks: [Mark]) -> Bool {
  proved require are_by_date(marks)
  claim result == is_within(mark, marks)

  first = marks.partition_point(it => it.day < mark.day)
  last = marks.partition_point(it => it.day <= mark.day)
  for at in max(first, 1)..min(last + 1, marks.size) {
    if marks[at - 1].label.last < mark.label.number and mark.label.last < marks[at].label.number {
      return true
    }
  }

  false
}
