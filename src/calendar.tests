import ./days { date_of }
import ./label { Label }
import ./papers { day, numbered, run_of, six_days }

// A daily of 1900 to 1905 that took these dates off.
fn skipping(dates: [Str]) -> Calendar {
  due = run_of(six_days, "1900-01-01", "1905-12-31")
  learn(numbered(due.filter(it => not dates.any(date => "{date_of(it)}".ends_with(date)))))
}

fn Calendar.holiday_name(self, date: Str) -> Text? { @holidays.on(day(date)).map(it => "{it}") }

test "a date that's skipped every year is a holiday, and one skipped once isn't" {
  calendar = skipping(["12-25", "1902-06-26"])
  expect calendar.holiday_name("1902-12-25") == "25 Dec"
  expect calendar.holiday_name(each("1902-06-26", "1903-06-26", "1902-12-24")) is none
}

test "holidays that move from year to year are learned" {
  good_fridays = ["1900-04-13", "1901-04-05", "1902-03-28", "1903-04-10", "1904-04-01"]
  expect skipping(good_fridays).holiday_name("1905-04-21") == "2 days before Easter"
  labor_days = ["1900-09-03", "1901-09-02", "1902-09-01", "1903-09-07", "1904-09-05"]
  expect skipping(labor_days).holiday_name("1905-09-04") == "the first Mon of Sep"
  thanksgivings = ["1900-11-29", "1901-11-28", "1902-11-27", "1903-11-26", "1904-11-24"]
  expect skipping(thanksgivings).holiday_name("1905-11-30") == "the last Thu of Nov"
}

test "a number jumped over a usual holiday is a slip, and over another day a loss" {
  calendar = skipping(["12-25"])
  christmas = calendar.step(mark("1902-12-24", 7), mark("1902-12-26", 9))
  expect christmas.lost == 0 and christmas.slip is not none
  expect calendar.step(mark("1902-12-17", 7), mark("1902-12-19", 9)).lost == 1
  expect calendar.step(mark("1902-12-23", 7), mark("1902-12-26", 10)).lost == 2
}

fn mark(date: Str, number: Int) -> Mark { Mark { day: day(date), label: Label(1, number) } }
