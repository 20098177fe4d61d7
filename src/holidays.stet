// Learns the days of the year that the paper usually took off. It knows no country's holidays, only
// the ways in which one can recur.
import time
import ./days { Day, date_of, weekday, weekday_names }

pub type Occasion =
  | fixed(month: time.Month, day: Int)
  | from_easter(days: Int)
  | nth_weekday(month: time.Month, weekday: Int, nth: Int)
  | last_weekday(month: time.Month, weekday: Int)

const month_names: List<Text> = [
  "Jan", "Feb", "Mar", "Apr", "May", "Jun", "Jul", "Aug", "Sep", "Oct", "Nov", "Dec",
]

const ordinals: List<Text> = ["first", "second", "third", "fourth", "fifth"]

// Customs change over the decades, so only this many years on each side have a say.
const nearby_years = 3

Occasion is Shown {
  fn text(self) -> Text {
    match self {
      :fixed(month, day) => "{day} {month_names[month - 1]}"
      :from_easter(0) => "Easter Sunday"
      :from_easter(days) =>
        "{days.abs().with_noun("day")} {if days < 0 { "before" } else { "after" }} Easter"
      :nth_weekday(month, day, nth) =>
        "the {ordinals[nth - 1]} {weekday_names[day]} of {month_names[month - 1]}"
      :last_weekday(month, day) => "the last {weekday_names[day]} of {month_names[month - 1]}"
    }
  }
}

// A day on which the paper was due, and whether it took that day off.
pub data Sighting { day: Day, was_skipped: Bool }

pub type Holidays { sightings: Map<Occasion, List<Sighting>> }

pub fn Holidays.new(sightings: [Sighting]) -> Holidays {
  var by_occasion = Map<Occasion, List<Sighting>>()
  for sighting in sightings.sorted_by(it => it.day) {
    for occasion in occasions_of(sighting.day) {
      by_occasion.get_or_insert(occasion, []).push(sighting)
    }
  }

  by_occasion.retain((_, all) => count_skipped(all) > 0)
  Holidays { sightings: by_occasion }
}

// A day that fits several occasions gets the one that was skipped most often.
pub fn Holidays.on(self, day: Day) -> Occasion? {
  occasions_of(day)
    .filter(occasion => @is_kept(occasion, day))
    .max_by(occasion => @sightings.get(occasion).map(all => count_skipped(all)) else 0)
}

// Whether the paper skipped this occasion in at least two, and two thirds, of the nearest other
// years. The day itself has no say, since it's the one in question.
fn Holidays.is_kept(self, occasion: Occasion, day: Day) -> Bool {
  all = @sightings.get(occasion) else return false
  earlier = all[..all.partition_point(it => it.day < day)].last_items(nearby_years)
  later = all[all.partition_point(it => it.day <= day)..].first_items(nearby_years)
  skipped = count_skipped(earlier) + count_skipped(later)
  skipped >= 2 and 3 * skipped >= 2 * (earlier.size + later.size)
}

fn count_skipped(sightings: [Sighting]) -> Int { sightings.count(it => it.was_skipped) }

fn occasions_of(day: Day) -> List<Occasion> {
  date = date_of(day)
  var occasions: List<Occasion> = [
    :fixed(date.month, date.day),
    :nth_weekday(date.month, weekday(day), (date.day + 6) / 7),
  ]
  if time.Date.of(date.year, date.month, date.day + 7) is none {
    occasions.push(:last_weekday(date.month, weekday(day)))
  }

  // The movable feasts run from Carnival to Corpus Christi.
  from_easter = day - easter(date.year)
  if -52 <= from_easter <= 60 { occasions.push(:from_easter(from_easter)) }
  occasions
}

// Western Easter Sunday, by the anonymous Gregorian algorithm.
fn easter(year: time.Year) -> Int {
  cycle = year % 19
  century = year / 100
  moon_shift = (century - (century + 8) / 25 + 1) / 3
  full_moon = (19 * cycle + century - century / 4 - moon_shift + 15) % 30
  to_sunday = (32 + 2 * (century % 4) + 2 * (year % 100 / 4) - full_moon - year % 4) % 7
  correction = (cycle + 11 * full_moon + 22 * to_sunday) / 451
  earliest = time.Date.of(year, 3, 22) else panic("every year has a 22 March")
  earliest.day_number() + full_moon + to_sunday - 7 * correction
}
