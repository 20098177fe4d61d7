// When the paper was due: its weekdays in each period, its usual holidays, and whether its numbers
// were due to restart.
import ./days { Day }
import ./holidays { Holidays, Sighting }
import ./label { Mark }
import ./restarts { Restarts }
import ./rhythm { Schedule }
import ./steps { Step, has_time_to_restart, longest_plain_days, read_step }

// More empty days in a row than this are a suspension, and not a holiday.
const longest_holiday = 7

pub data Calendar { schedule: Schedule, holidays: Holidays, restarts: Restarts }

// `marks` are in order of date.
pub fn without_holidays(marks: [Mark]) -> Calendar {
  Calendar { schedule: rhythm.learn(marks), holidays: Holidays([]), restarts: Restarts(marks) }
}

pub fn learn(marks: [Mark]) -> Calendar {
  plain = without_holidays(marks)
  var sightings = marks.map(mark => Sighting { day: mark.day, was_skipped: false })
  for index in 1..marks.size {
    for day in plain.days_off(marks[index - 1], marks[index]) {
      sightings.push(Sighting { day, was_skipped: true })
    }
  }

  Calendar { ..plain, holidays: Holidays(sightings) }
}

// The days between two neighboring issues, if they look like a holiday.
fn Calendar.days_off(self, before: Mark, after: Mark) -> List<Day> {
  step = @step(before, after)
  is_short = @schedule.count_between(before.day, after.day) <= longest_holiday
  if not is_short or step.lost > 0 or step.slip is not none { return [] }
  @schedule.days_between(before.day, after.day).filter(day => @has_fixed_days(day))
}

pub fn Calendar.has_fixed_days(self, day: Day) -> Bool {
  @schedule.rhythm_on(day) is not :irregular
}

pub fn Calendar.is_holiday(self, day: Day) -> Bool { @holidays.on(day) is not none }

// How many issues could have appeared between two days. A printer who jumps a number over Christmas
// has more likely slipped than published, so holidays alone make no room. In a longer gap they do,
// since there the numbers are the better witness.
pub fn Calendar.room_between(self, first: Day, last: Day) -> Size {
  spec days = @schedule.publishing_days(first, last)
  claim result == days or (result == 0 and days <= 7)
  claim every day: Day {
    if first < day < last and @schedule.is_publishing_day(day) and not @is_holiday(day) {
      result == days
    }
  }

  count = @schedule.count_between(first, last)
  is_holiday = 0 < count <= longest_holiday
    and @schedule.days_between(first, last).all(day => @is_holiday(day))
  if is_holiday { 0 } else { count }
}

// Without volumes, the time of year is the only sign that the numbers are due to restart. That's
// New Year, or whenever the paper's own year turns.
pub fn Calendar.is_new_year(self, before: Mark, after: Mark) -> Bool {
  before.is_in_year_before(after)
    or (after.label.volume is none and @restarts.are_due_on(after.day))
}

// Whether the paper's habit and the time between two issues allow for a restart, even if their
// numbers show none.
pub fn Calendar.may_restart_unseen(self, before: Mark, after: Mark) -> Bool {
  require before.day <= after.day

  room = @room_between(before.day, after.day)
  has_time_to_restart(before.label, after.label, room, after.day - before.day)
    and @restarts.are_seen_near(after.day)
}

pub fn Calendar.step(self, before: Mark, after: Mark) -> Step {
  require before.day <= after.day

  room = @room_between(before.day, after.day)
  is_new_year = after.label.number < before.label.last and @is_new_year(before, after)
  carries_on = @restarts.carry_on_near(after.day)

  // Most steps are short, and this spares them a second count of their days.
  days = after.day - before.day
  may_restart_unseen = days > longest_plain_days and @may_restart_unseen(before, after)
  read_step(before.label, after.label, room, days, is_new_year, carries_on, may_restart_unseen)
}

// Whether a step needs a mistake to explain it.
pub fn Calendar.is_fault(self, before: Mark, after: Mark) -> Bool {
  step = @step(before, after)
  step.slip is not none or (step.turn == :restart_in_volume and after.label.volume is not none)
}
