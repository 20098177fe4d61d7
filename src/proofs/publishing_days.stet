// Why a schedule's arithmetic gives the same count as going through the days one at a time.
part of rhythm

spec fn are_in_order(periods: [Period]) -> Bool {
  every j in 0..periods.size {
    every i in 0..j { periods[i].start <= periods[j].start }
  }
}

// On the day that a period starts, its count of days is the same as the one before's.
spec fn are_joined(periods: [Period], offsets: [Int]) -> Bool {
  every at in 1..min(offsets.size, periods.size) {
    offsets[at] + periods[at].rhythm.tally(periods[at].start)
      == offsets[at - 1] + periods[at - 1].rhythm.tally(periods[at].start)
  }
}

spec fn count_earlier(weekdays: u8, weekday: Int) -> Int {
  require 0 <= weekday <= 7

  if weekday == 0 {
    0
  } else {
    count_earlier(weekdays, weekday - 1) + Int((weekdays >> (weekday - 1)) & 1)
  }
}

// A running count of publishing days, from an arbitrary origin.
spec fn Rhythm.tally(self, day: Int) -> Int {
  match self {
    :weekly(weekdays) => {
      weekday = (day + 3).floor_mod(7)
      (day - weekday).floor_div(7) * count_earlier(weekdays, 7) + count_earlier(weekdays, weekday)
    }
    :fortnightly(phase) => (day - phase - 1).floor_div(14)
    :irregular => day
  }
}

proof fn rhythm_tallies_a_day(rhythm: Rhythm, day: Int) {
  claim rhythm.tally(day + 1) == rhythm.tally(day) + if rhythm.falls_on(day) { 1 } else { 0 }
}

spec fn Schedule.period_of(self, day: Int) -> Int {
  claim @covers(result, day)

  @periods[1..].find_where(period => period.start > day) else @periods.size - 1
}

spec fn Schedule.tally_in(self, at: Int, day: Int) -> Int {
  require 0 <= at < @periods.size

  @offsets[at] + @periods[at].rhythm.tally(day)
}

spec fn Schedule.tally(self, day: Int) -> Int { @tally_in(@period_of(day), day) }

// Several periods may start on one day.
proof fn periods_agree(schedule: Schedule, from: Int, to: Int, day: Int) {
  require 0 <= from <= to < schedule.periods.size
  require every at in from + 1..to + 1 { schedule.periods[at].start == day }
  claim schedule.tally_in(to, day) == schedule.tally_in(from, day)

  if from < to { periods_agree(schedule, from, to - 1, day) }
}

proof fn schedule_tallies_a_day(schedule: Schedule, day: Int) {
  claim schedule.tally(day + 1)
    == schedule.tally(day) + if schedule.is_publishing_day(day) { 1 } else { 0 }

  at = schedule.period_of(day)
  periods_agree(schedule, at, schedule.period_of(day + 1), day + 1)
  rhythm_tallies_a_day(schedule.periods[at].rhythm, day)
}

proof fn tallies_count_days(schedule: Schedule, first: Int, last: Int) {
  require first < last
  decreases last - first
  claim schedule.tally(last) - schedule.tally(first + 1) == schedule.publishing_days(first, last)

  if first + 1 < last {
    tallies_count_days(schedule, first, last - 1)
    schedule_tallies_a_day(schedule, last - 1)
  }
}
