// Learns which weekdays the paper appeared on in each period.
part proofs/publishing_days

import ./days { Day, weekday, weekday_names }
import ./label { Mark }

// Bit 0 is Monday.
pub type Weekdays = u8 where it < 128

pub type Rhythm =
  | weekly(weekdays: Weekdays)
  | fortnightly(phase: Int)  // each day whose number leaves this remainder when divided by 14
  | irregular                // any day could have an issue

// The rhythm holds from `start` until the next period's. `first` and `last` are issues' dates.
pub data Period { rhythm: Rhythm, start: Int, first: Day, last: Day }

// The first period also covers all earlier days, and the last one all later days.
pub type Schedule {
  pub readonly periods: List<Period>,
  offsets: List<Int>,  // these make each period's count of days go on from the one before
}
  claim @periods.size > 0 and are_in_order(@periods)
  claim @offsets.size == @periods.size and are_joined(@periods, @offsets)

spec fn Rhythm.falls_on(self, day: Int) -> Bool {
  match self {
    :weekly(weekdays) => ((weekdays >> (day + 3).floor_mod(7)) & 1) == 1
    :fortnightly(phase) => (day - phase).floor_mod(14) == 0
    :irregular => true
  }
}

spec fn Schedule.covers(self, at: Int, day: Int) -> Bool {
  0 <= at < @periods.size
    and (at == 0 or @periods[at].start <= day)
    and (at == @periods.size - 1 or day < @periods[at + 1].start)
}

pub spec fn Schedule.is_publishing_day(self, day: Int) -> Bool {
  any at in 0..@periods.size { @covers(at, day) and @periods[at].rhythm.falls_on(day) }
}

// The publishing days after `first` and before `last`, counted one at a time.
pub spec fn Schedule.publishing_days(self, first: Int, last: Int) -> Int {
  range_list(first + 1, last).count(day => @is_publishing_day(day))
}

// What it costs a rhythm to explain each thing. The cheapest account of the whole run wins, so it
// takes about two months of a new weekday to make a period, and three of a dropped one.
const change_cost = 30
const off_day_cost = 10
const slip_cost = 10
const irregular_cost = 9
const skip_cost = 6
const loss_cost = 5

// Simpler rhythms come first, and so win ties.
const rhythms: List<Rhythm> = all_rhythms()

fn all_rhythms() -> List<Rhythm> {
  var weekdays = List.filled_by(127, index => u8(index + 1))
  weekdays.sort_by(bits => bits.count_ones())
  var all = weekdays.map(bits => Rhythm.weekly(bits))
  for phase in 0..14 { all.push(:fortnightly(phase)) }
  all.push(:irregular)
  all
}

Rhythm is Shown {
  fn text(self) -> Text {
    match self {
      :weekly(weekdays) => {
        var names = List<Text>()
        for index, name in weekday_names {
          if ((weekdays >> index) & 1) == 1 { names.push(name) }
        }

        names.join(" ")
      }
      :fortnightly(phase) => "every other {weekday_names[weekday(phase)]}"
      :irregular => "no fixed weekday"
    }
  }
}

// Counts the publishing days before `day` from an arbitrary origin, so only differences matter.
fn Rhythm.count_before(self, day: Int) -> Int {
  claim result == @tally(day)

  match self {
    :weekly(weekdays) => {
      this_week = Int(weekdays) & ((1 << weekday(day)) - 1)
      (day - weekday(day)).floor_div(7) * weekdays.count_ones() + this_week.count_ones()
    }
    :fortnightly(phase) => (day - phase - 1).floor_div(14)
    :irregular => day
  }
}

pub fn Rhythm.has(self, day: Int) -> Bool { @count_before(day + 1) > @count_before(day) }

fn Rhythm.room(self, before: Mark, after: Mark) -> Int {
  @count_before(after.day) - @count_before(before.day + 1)
}

// The numbers count as well as the dates. If every Saturday's scan is lost, they still show that
// the paper appeared on Saturdays.
fn Rhythm.cost(self, before: Mark?, after: Mark) -> Int {
  if self is :irregular { return irregular_cost }
  date_cost = if @has(after.day) { 0 } else { off_day_cost }
  previous = before else return date_cost
  missing = after.label.number - previous.label.last - 1
  if not (0 <= missing < after.day - previous.day) { return date_cost }

  spare = @room(previous, after) - missing
  if spare < 0 { return date_cost + slip_cost }
  date_cost + if missing == 0 { min(spare, 2) * skip_cost } else { loss_cost + min(spare, 3) }
}

// The cheapest account so far whose last period has this rhythm and begins at the mark `since`.
data Account { rhythm: Rhythm, cost: Int, since: Int }

// `marks` are in order of date.
pub fn learn(marks: [Mark]) -> Schedule {
  require not marks.is_empty()

  var accounts = rhythms.map(rhythm => Account { rhythm, cost: 0, since: 0 })
  var best = List<Account>()  // the cheapest account of the marks up to each one
  for index, mark in marks {
    leader = best.last()
    is_broken = marks.get(index - 1) is some(before) and mark.label.number > before.label.last + 1
    for edit account in accounts {
      if leader is some(it) {
        // A loss that the old rhythm has room for isn't the slip that the new one will charge.
        is_loss = is_broken and needs_earlier(it.rhythm, account.rhythm, marks[index - 1], mark)
        changed = it.cost + change_cost - if is_loss { slip_cost - loss_cost } else { 0 }
        if changed < account.cost {
          account.cost = changed
          account.since = index
        }
      }

      account.cost += account.rhythm.cost(marks.get(index - 1), mark)
    }

    best.push(accounts.min_by(account => account.cost) else panic("there are rhythms"))
  }

  var periods = List<Period>(), end = marks.size
  while end > 0 {
    Account { rhythm, since, .. } = best[end - 1]
    start = if since == 0
        or needs_earlier(best[since - 1].rhythm, rhythm, marks[since - 1], marks[since]) {
      marks[since].day
    } else {
      marks[since - 1].day + 1
    }

    periods.push(Period { rhythm, start, first: marks[since].day, last: marks[end - 1].day })
    end = since
  }

  Schedule(periods.reversed())
}

// Whether only the earlier rhythm has days enough for the numbers that are missing between two
// marks.
fn needs_earlier(earlier: Rhythm, later: Rhythm, before: Mark, after: Mark) -> Bool {
  missing = after.label.number - before.label.last - 1
  missing > 0 and later.room(before, after) < missing <= earlier.room(before, after)
}

fn Schedule.new(take periods: List<Period>) -> Schedule {
  require not periods.is_empty()
  require every at in 1..periods.size { periods[at - 1].start <= periods[at].start }

  var offsets: List<Int> = [0]
  for index in 1..periods.size {
    start = periods[index].start
    so_far = offsets[index - 1] + periods[index - 1].rhythm.count_before(start)
    offsets.push(so_far - periods[index].rhythm.count_before(start))
  }

  Schedule { periods, offsets }
}

fn Schedule.period_index(self, day: Int) -> Int {
  claim @covers(result, day)

  @periods[1..].partition_point(period => period.start <= day)
}

pub fn Schedule.rhythm_on(self, day: Int) -> Rhythm { @periods[@period_index(day)].rhythm }

pub fn Schedule.is_due(self, day: Int) -> Bool {
  claim result == @is_publishing_day(day)

  proof rhythm_tallies_a_day(@periods[@period_index(day)].rhythm, day)
  @rhythm_on(day).has(day)
}

fn Schedule.count_before(self, day: Int) -> Int {
  claim result == @tally(day)

  index = @period_index(day)
  @offsets[index] + @periods[index].rhythm.count_before(day)
}

// Counts the publishing days that are after `first` and before `last`.
pub fn Schedule.count_between(self, first: Day, last: Day) -> Size {
  claim result == @publishing_days(first, last)

  if last <= first { return 0 }
  proof tallies_count_days(self, first, last)
  @count_before(last) - @count_before(first + 1)
}

pub fn Schedule.days_between(self, first: Day, last: Day) -> List<Day> {
  claim every day: Day {
    result.has(day) == (first < day < last and @is_publishing_day(day))
  }

  var due = List<Day>()
  for day in first + 1..last {
    if @is_due(day) { due.push(day) }
  }

  due
}
