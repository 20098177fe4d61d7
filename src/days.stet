// Dates as counts of days, which the rest of the program does its arithmetic on.
import time

pub type Day = time.DayNumber

pub const weekday_names: List<Text> = ["Mon", "Tue", "Wed", "Thu", "Fri", "Sat", "Sun"]

pub const sunday = 6

pub const longest_year_days = 366

pub fn read_day(text: Str) -> Day? { time.Date.parse(text).map(date => date.day_number()) }

pub fn date_of(day: Day) -> time.Date { time.Date.from_day_number(day) }

// Monday is 0. Day 0 was a Thursday.
pub fn weekday(day: Int) -> Int { (day + 3).floor_mod(7) }

pub fn is_sunday(date: Str) -> Bool {
  claim result == (time.Date.parse(date) is some(real) and real.weekday() == 7)

  read_day(date) is some(day) and weekday(day) == sunday
}

pub fn show_day(day: Day) -> Text { "{weekday_names[weekday(day)]} {date_of(day)}" }

expect read_day("1900-01-01").map(day => show_day(day)) == "Mon 1900-01-01"
expect read_day("1900-02-29") is none
expect is_sunday(each("0001-01-07", "1895-03-03", "2000-01-02", "9999-12-26"))
expect not is_sunday(each("1895-03-02", "1895-03-04", "1895-02-31", "1895-3-3", "Sunday", ""))

test "weekdays agree with the calendar's" (day: Day) {
  expect weekday(day) + 1 == date_of(day).weekday()
}
