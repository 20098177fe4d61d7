// Finds the date that an issue's number points to, for one whose own date can't be believed.
import ./calendar { Calendar }
import ./label { Label, Mark }
import ./listing { Issue }
import ./sequence { Entry }
import ./slots { Slot }
import ./typos { Likeness }

// Beyond an end of the sequence, this many days off are allowed for.
const spare_days_at_an_end = 3

// A free publishing day on which an issue would fit the numbering.
pub data Home {
  mark: Mark,
  likeness: Likeness,  // to the date that was typed
  is_holiday: Bool,
  skipped: Int,  // how many days off it would imply
}

fn Home.rank(self) -> (Int, Bool, Int) { (Int(@likeness), not @is_holiday, -@skipped) }

// Looks through the whole sequence. A date that looks nothing like the typed one will only do in a
// plain gap, and for a number that no other issue has.
pub fn find_home(calendar: Calendar, entries: [Entry], typed: Str, label: Label) -> Home? {
  var homes = List<Home>()
  for position in 0..=entries.size {
    slot = slots.at(entries, position)
    if not slot.could_hold(label) { continue }
    home = home_in(calendar, slot, typed, label) else continue
    if home.likeness is not :unlike
        or (slot.is_plain_gap(calendar) and not entries.any(entry => entry.mark.label == label)) {
      homes.push(home)
    }
  }

  homes.max_by(home => home.rank())
}

pub fn home_in(calendar: Calendar, slot: Slot, typed: Str, label: Label) -> Home? {
  var homes = List<Home>()
  for day in slot.free_days(calendar) {
    mark = Mark { day, label }
    if slot.added_faults(calendar, mark) > 0 { continue }
    skipped = days_off(calendar, slot.before, mark) + days_off(calendar, mark, slot.after)
    if slot.is_at_an_end() and skipped > spare_days_at_an_end { continue }
    likeness = typos.of_dates(typed, day)
    homes.push(Home { mark, likeness, is_holiday: calendar.is_holiday(day), skipped })
  }

  homes.max_by(home => home.rank())
}

fn days_off(calendar: Calendar, before: Mark?, after: Mark?) -> Int {
  (some(first), some(second)) = (before, after) else return 0
  if not calendar.has_fixed_days(second.day) { return 0 }
  step = calendar.step(first, second)
  if step.restarts() { 0 } else { calendar.room_between(first.day, second.day) - step.lost }
}

// A run of misdated issues agrees with itself, so it can be part of the chain, between two breaks.
// This takes out each run that fills a gap elsewhere, under dates that look like its own.
pub fn take_misdated_runs(edit entries: List<Entry>) -> List<Issue> {
  calendar = sequence.learn_calendar(entries)
  var runs: List<(Int, Int)> = [], start = 0
  for end in 1..=entries.size {
    if slots.at(entries, end).is_break(calendar) {
      runs.push((start, end))
      start = end
    }
  }

  // The longest run stays, so that there's always something to judge the rest by.
  longest = runs.max_by(((from, to)) => to - from)
  runs.retain(((from, to)) => {
    (from, to) != longest and [from, to - 1].all(at => fills_gap(calendar, entries, entries[at]))
  })

  var taken = List<Issue>()
  for (from, to) in reverse runs {
    taken.append(entries[from..to].map(entry => entry.issue))
    entries.remove_range(from, to)
  }

  taken
}

fn fills_gap(calendar: Calendar, entries: [Entry], entry: Entry) -> Bool {
  home = find_home(calendar, entries, entry.issue.date, entry.mark.label) else return false
  home.likeness is not :unlike and not slots.around(entries, home.mark.day).is_break(calendar)
}
