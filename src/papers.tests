// Made-up newspapers, for the other tests to damage.
import ./days { Day, read_day, weekday, weekday_names }
import ./label { Label, Mark }

pub const six_days = "Mon Tue Wed Thu Fri Sat"

pub fn day(date: Str) -> Day { read_day(date) else panic("a test's date is real") }

// The days from `first` to `last` that fall on these weekdays.
pub fn run_of(weekdays: Str, first: Str, last: Str) -> List<Day> {
  var due = List<Day>()
  for each_day in day(first)..=day(last) {
    if weekdays.contains(weekday_names[weekday(each_day)]) { due.push(each_day) }
  }

  due
}

// One volume, numbered from 1.
pub fn numbered(due: [Day]) -> List<Mark> {
  List.filled_by(due.size, index => Mark { day: due[index], label: Label(1, index + 1) })
}
