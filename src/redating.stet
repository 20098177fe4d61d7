// Finds the date that an issue's number points to, for one whose own date can't be believed.
import ./calendar { Calendar }
import ./days { Day, longest_year_days, read_day }
import ./label { Label, Mark }
import ./listing { Issue }
import ./runs { Run }
import ./sequence { Entry }
import ./slots { Slot }
import ./typos { Likeness }

// Beyond an end of the sequence, this many days off are allowed for.
const spare_days_at_an_end = 3

// A free publishing day on which an issue would fit the numbering.
pub data Home {
  mark: Mark,
  likeness: Likeness,  // to the date that was typed
  is_in_gap: Bool,     // in an ordinary gap, and not at a break, where many numbers would fit
  is_holiday: Bool,
  skipped: Int,  // how many days off it would imply
  hides_restart: Bool,
}

pub fn Home.has_like_date(self) -> Bool { @likeness is not :unlike }

fn Home.rank(self) -> (Bool, Bool, Int, Bool, Int, Bool) {
  (@has_like_date(), @is_in_gap, Int(@likeness), not @is_holiday, -@skipped, not @hides_restart)
}

pub fn find_home(calendar: Calendar, entries: [Entry], typed: Str, label: Label) -> Home? {
  homes = all_homes(calendar, entries, typed, label)

  // A stand-in date that points to no home is as good as none.
  is_dated = read_day(typed) is some(day)
    and not (homes.is_empty() and slots.has_stand_in_date(entries, Mark { day, label }))
  if is_dated { return homes.max_by(home => home.rank()) }

  // With no date it goes by the gaps, and never by a guess between two that suit it equally.
  gaps = slots.gaps_lacking(calendar, entries, label)
  in_gaps = gaps.filter_map(gap => home_in(calendar, gap, typed, label))
  all = homes + in_gaps
  best = try all.max_by(home => home.rank())
  if not best.has_like_date() and not gaps.is_empty() {
    return if gaps.size == 1 { in_gaps.first() } else { none }
  }

  is_tied = in_gaps.any(home => home.likeness == best.likeness and home.mark != best.mark)
  if is_tied { none } else { best }
}

// The best home in each slot. A date that looks nothing like the typed one will only do in a plain
// gap, and for a number that no other issue has.
fn all_homes(calendar: Calendar, entries: [Entry], typed: Str, label: Label) -> List<Home> {
  var homes = List<Home>()
  for position in 0..=entries.size {
    slot = slots.at(entries, position)
    if not slot.could_hold(label) { continue }
    home = home_in(calendar, slot, typed, label) else continue
    if home.has_like_date()
        or (slot.is_plain_gap(calendar) and not entries.any(entry => entry.mark.label == label)) {
      homes.push(home)
    }
  }

  homes
}

pub fn home_in(calendar: Calendar, slot: Slot, typed: Str, label: Label) -> Home? {
  is_in_gap = not slot.is_break(calendar)
  var homes = List<Home>()
  for day in days_to_try(calendar, slot, typed) {
    mark = Mark { day, label }
    if slot.added_faults(calendar, mark) > 0 { continue }
    skipped = days_off(calendar, slot.before, mark) + days_off(calendar, mark, slot.after)
    if slot.is_at_an_end() and skipped > spare_days_at_an_end { continue }
    likeness = typos.of_dates(typed, day)
    is_holiday = calendar.is_holiday(day)
    hides_restart = slot.hides_restart_beside(calendar, mark)
    homes.push(Home { mark, likeness, is_in_gap, is_holiday, skipped, hides_restart })
  }

  homes.max_by(home => home.rank())
}

// Centuries can lie between two issues, so in a slot of over a year only lookalikes are tried.
fn days_to_try(calendar: Calendar, slot: Slot, typed: Str) -> List<Day> {
  (first, last) = slot.bounds()
  if last - first > longest_year_days and read_day(typed) is some(day) {
    return typos.lookalikes(day, first, last).filter(it => slot.is_free(calendar, it))
  }

  // With no real date to go by, only the year beside each end of a silence of ages is tried.
  if slot.lasts_for_ages() {
    return [first + 1, last - longest_year_days]
      .flat_map(start => List.filled_by(longest_year_days, n => Day(start + n)))
      .filter(it => slot.is_free(calendar, it))
  }

  slot.free_days(calendar)
}

fn days_off(calendar: Calendar, before: Mark?, after: Mark?) -> Int {
  (some(first), some(second)) = (before, after) else return 0
  if not calendar.has_fixed_days(second.day) { return 0 }
  step = calendar.step(first, second)
  if step.restarts() { 0 } else { calendar.room_between(first.day, second.day) - step.lost }
}

// A run of misdated issues agrees with itself, so it can be part of the chain, between two breaks.
// This takes out each run whose issues mostly fit a longer one, under dates that look like their
// own.
pub fn take_misdated_runs(calendar: Calendar, edit entries: List<Entry>) -> List<Issue> {
  all = runs.cut(entries, slot => slot.is_break(calendar))

  // The longest are judged first, since a run that's misdated itself can't be a host.
  var misdated = Set<Int>()
  for run in all.sorted_by(it => -it.size()) {
    hosts = all.filter(it => it.size() > run.size() and not misdated.has(it.start))
    if fits_among(calendar, entries, run, hosts) { misdated.add(run.start) }
  }

  var taken = List<Issue>()
  for run in reverse all {
    if not misdated.has(run.start) { continue }
    taken.append(run.members(entries).map(entry => entry.issue))
    entries.remove_range(run.start, run.end)
  }

  taken
}

// Whether most of a run would fit in the gaps of its hosts, or at their open ends.
fn fits_among(calendar: Calendar, entries: [Entry], run: Run, hosts: [Run]) -> Bool {
  members = run.members(entries)
  ends = hosts
    .flat_map(host => open_ends(entries, host))
    .filter(end => break_rhythm(calendar, members, end))
  fitting = runs.majority(members, entry => {
    ends.any(end => fits_at(calendar, end, entry))
      or gaps_for(calendar, entries, entry).any(at => hosts.any(host => host.start < at < host.end))
  })

  not fitting.is_empty()
}

// The position of each gap that this entry would fill, under a date like its own.
fn gaps_for(calendar: Calendar, entries: [Entry], entry: Entry) -> List<Int> {
  all_homes(calendar, entries, entry.issue.date, entry.mark.label)
    .filter(home => home.has_like_date() and home.is_in_gap)
    .map(home => slots.around(entries, home.mark.day).at)
}

fn fits_at(calendar: Calendar, slot: Slot, entry: Entry) -> Bool {
  slot.could_hold(entry.mark.label)
    and home_in(calendar, slot, entry.issue.date, entry.mark.label) is some(home)
    and home.has_like_date()
}

// Whether any of these is off the weekdays that the paper had at an end. If none is, they're as
// likely to be true issues from the far side of the silence.
fn break_rhythm(calendar: Calendar, members: [Entry], end: Slot) -> Bool {
  end.neighbors().any(last => {
    members.any(entry => not calendar.schedule.rhythm_on(last.day).has(entry.mark.day))
  })
}

// The space beyond each end of a run that has no other issue within a year.
fn open_ends(entries: [Entry], run: Run) -> List<Slot> {
  (front, back) = run.ends(entries)
  var ends = List<Slot>()
  if front.is_silence() { ends.push(Slot { ..front, before: none }) }
  if back.is_silence() { ends.push(Slot { ..back, after: none }) }
  ends
}
