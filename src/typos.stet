// How easily one date or label could have been written for another.
import time
import ./days { Day, date_of, longest_year_days }
import ./label { Label }

// In rising order of likeness.
pub table Likeness | reason: Str {
  unlike           | "the two dates don't look alike"
  one_part         | "the two dates differ in only the year, the month or the day"
  swapped          | "the two dates have the day and the month swapped"
  one_key          | "the two dates are one keystroke apart"
}

pub fn of_dates(typed: Str, day: Day) -> Likeness {
  real = "{date_of(day)}"
  if is_one_key_apart(typed, real) { return :one_key }
  [year, month, day_of_month] = typed.split('-').list() else return :unlike
  matches = [year == real[..4], month == real[5..7], day_of_month == real[8..]]
  if matches.count(it => it) >= 2 { return :one_part }
  if "{year}-{day_of_month}-{month}" == real { :swapped } else { :unlike }
}

// Includes every day from `first` to `last` whose date could have been typed as `typed`'s: the rest
// of its year, and the same day of each other year.
pub fn lookalikes(typed: Day, first: Day, last: Day) -> List<Day> {
  date = date_of(typed)
  var found = List<Day>()
  for day in max(first, typed - longest_year_days)..=min(last, typed + longest_year_days) {
    found.push(day)
  }

  for year in date_of(first).year..=date_of(last).year {
    if time.Date.of(year, date.month, date.day) is some(other) { found.push(other.day_number()) }
  }

  found
}

// Only the volume is wrong, or only the number, and that by one or by one piece of type.
pub fn labels_look_alike(printed: Label, real: Label) -> Bool {
  if printed.volume != real.volume { return printed.number == real.number }
  (printed.number - real.number).abs() == 1 or is_one_key_apart("{printed.number}", "{real.number}")
}

// One character was changed, added or dropped, or two neighbors were swapped.
fn is_one_key_apart(first: [u8], second: [u8]) -> Bool {
  var a = first, b = second
  while not a.is_empty() and a.first() == b.first() {
    a = a[1..]
    b = b[1..]
  }

  while not a.is_empty() and a.last() == b.last() {
    a = a[..a.size - 1]
    b = b[..b.size - 1]
  }

  max(a.size, b.size) == 1 or (a.size == 2 and b.size == 2 and a[0] == b[1] and a[1] == b[0])
}

test "dates are ranked by how they were mistyped" {
  day = days.read_day("1897-03-12") else panic("that's a date")
  expect of_dates(each("1879-03-12", "1897-08-12", "1897-3-12", "18977-03-12"), day) == :one_key
  expect of_dates("1897-12-03", day) == :swapped
  expect of_dates(each("1900-03-12", "1897-03-09"), day) == :one_part
  expect of_dates(each("1897-04-13", "", "é-é-é"), day) == :unlike
}

expect labels_look_alike(each(Label(3, 132), Label(3, 23), Label(8, 123)), Label(3, 123))
expect not labels_look_alike(each(Label(3, 149), Label(4, 124)), Label(3, 123))
