import ./papers { day, numbered, run_of, six_days }

fn names(marks: [Mark]) -> List<Text> { learn(marks).periods.map(period => "{period.rhythm}") }

fn changing_paper() -> List<Mark> {
  numbered(
    run_of("Thu", "1900-01-01", "1900-12-31")
      + run_of("Tue Fri", "1901-01-01", "1901-12-31")
      + run_of(six_days, "1902-01-01", "1902-12-31")
  )
}

test "each period has its own weekdays" {
  expect names(changing_paper()) == ["Thu", "Tue Fri", six_days]
  expect learn(changing_paper()).periods[1].first == day("1901-01-01")
}

test "holidays, a suspension and an extra don't make a period" {
  var due = run_of(six_days, "1900-01-01", "1900-12-31") + [day("1900-03-04")]
  due.retain(it => it % 29 != 0 and not (day("1900-06-01") < it < day("1900-09-01")))
  expect names(numbered(due.sorted())) == [six_days]
}

test "the numbers show a weekday whose scans are all lost" {
  marks = numbered(run_of(six_days, "1900-01-01", "1900-12-31"))
  expect names(marks.filter(mark => weekday(mark.day) != 5)) == [six_days]
}

test "a fortnightly and a monthly are recognized" {
  start = day("1900-01-01")
  expect names(numbered(List.filled_by(30, n => Day(start + n * 14)))) == ["every other Mon"]
  expect names(numbered(List.filled_by(30, n => Day(start + n * 30)))) == ["no fixed weekday"]
}

test "counting publishing days agrees with listing them" (first: u16, length: u8) {
  schedule = learn(changing_paper())
  from = Day(day("1899-10-01") + first % 1300)
  to = Day(from + length)
  expect schedule.count_between(from, to) == schedule.days_between(from, to).size
}
