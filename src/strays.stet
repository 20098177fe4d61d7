// A stray is an issue that's outside the chain. This decides where one belongs, and so whether to
// believe its date or its number.
import ./calendar { Calendar }
import ./label { Mark }
import ./listing { Issue }
import ./redating { Home }
import ./renumbering
import ./sequence { Entry }
import ./slots { Slot }
import ./typos

pub data Stray {
  issue: Issue,
  is_outlier: Bool,  // it's listed on a day beyond an end, whose issues belong among the rest
}

// A stray that has both a real date and a number, with all that it's judged by.
data Case {
  calendar: read Calendar,
  entries: [Entry],
  stray: read Stray,
  waiting: [Stray],
  listed: Mark,
  slot: Slot,  // where its date puts it
}

// Where a stray belongs among the entries, if anywhere. Those that are `waiting` have yet to be
// placed, so the days and numbers that look free may be theirs.
pub fn find_mark(calendar: Calendar, entries: [Entry], stray: Stray, waiting: [Stray]) -> Mark? {
  day = stray.issue.day else return by_number_alone(calendar, entries, stray.issue)
  slot = slots.around(entries, day)
  if stray.issue.mark() is some(listed) {
    return Case { calendar, entries, stray, waiting, listed, slot }.explain()
  }

  if not slot.is_free(calendar, day) { return none }
  renumbering.find_mark(calendar, slot, day, stray.issue)
}

fn by_number_alone(calendar: Calendar, entries: [Entry], issue: Issue) -> Mark? {
  label = try issue.label
  home = try redating.find_home(calendar, entries, issue.date, label)

  // If other years have its number, the gap may be that of a stray that's still waiting.
  is_reused = not home.has_like_date() and entries.any(entry => entry.mark.label == label)
  if is_reused { none } else { home.mark }
}

// Tries the explanations in order, from the likeliest to the least.
fn Case.explain(self) -> Mark? {
  if slots.has_stand_in_date(@entries, @listed) { return @home()?.mark }
  if @as_outlier() is some(mark) { return mark }
  if @added_faults() <= 0 { return @as_misdated_into_a_silence() else @listed }
  if not @slot.is_free(@calendar, @listed.day) { return @home()?.mark }
  if @slot.opens_volume(@calendar, @listed) { return @listed }

  renumbered = renumbering.find_mark(@calendar, @slot, @listed.day, @stray.issue)
  @as_half_misprinted_double(renumbered)
    else @as_counting_on()
    else @blame_date_or_number(renumbered)
}

// Either could be wrong, so the one that looks like a typo takes the blame. The rest of the order
// is for when neither does.
fn Case.blame_date_or_number(self, renumbered: Mark?) -> Mark? {
  is_misprint = renumbered is some(mark) and typos.labels_look_alike(@listed.label, mark.label)
  home = if is_misprint { none } else { @home() }
  @as_mistyped_date(home, renumbered)
    else @as_carried_slip()
    else renumbered
    else home?.mark
    else @as_lone_slip()
}

// Where its number puts it.
fn Case.home(self) -> Home? {
  redating.find_home(@calendar, @entries, @stray.issue.date, @listed.label)
}

fn Case.added_faults(self) -> Int { @slot.added_faults(@calendar, @listed) }

// An outlier would fit as it's listed, so it goes home first, unless another stray has that day.
fn Case.as_outlier(self) -> Mark? {
  if not @stray.is_outlier { return none }
  home = try @home()
  if @waiting.any(other => other.issue.day == home.mark.day) { none } else { home.mark }
}

// Far from any other issue, almost any number fits, so that's no reason to believe the date.
fn Case.as_misdated_into_a_silence(self) -> Mark? {
  if @slot.is_near(@listed.day) { return none }
  home = try @home()
  if home.has_like_date() { home.mark } else { none }
}

// A double issue can count on from one neighbor, and have its other number misprinted.
fn Case.as_half_misprinted_double(self, renumbered: Mark?) -> Mark? {
  (printed, label) = (@listed.label, (try renumbered).label)
  shares_a_number = label.number == printed.number or label.last == printed.last
  if label.is_double() and label.volume == printed.volume and shares_a_number {
    renumbered
  } else {
    none
  }
}

// Renumbering an issue that counts on from its neighbor could turn a skipped date into a loss.
fn Case.as_counting_on(self) -> Mark? {
  if not @slot.continues(@listed.label) { return none }
  if @as_carried_slip() is some(mark) { return mark }
  if @waiting.any(other => @comes_between(other.issue)) { none } else { @listed }
}

// Whether another stray belongs between this one and its neighbor, by its date or by its number.
fn Case.comes_between(self, other: Issue) -> Bool {
  if other.day is some(day) and (Slot { ..@slot, before: @listed }).is_free(@calendar, day) {
    return not @slot.is_at_an_end()
  }

  other.label == @listed.label
    and redating.home_in(@calendar, @slot, other.date, @listed.label) is some(home)
    and home.has_like_date()
}

fn Case.as_mistyped_date(self, home: Home?, renumbered: Mark?) -> Mark? {
  found = try home
  if not found.has_like_date() { return none }

  // The stray that's listed on that day only leaves it if the two have each other's dates.
  is_taken = renumbered is some(mark)
    and @waiting.any(other => other.issue.day == found.mark.day and other.issue.label != mark.label)
  if is_taken { none } else { found.mark }
}

// Strays that agree with each other are one slip, carried forward.
fn Case.as_carried_slip(self) -> Mark? {
  next = try @waiting.first()?.issue.mark()
  if not @slot.is_free(@calendar, next.day) or next.day == @listed.day { return none }
  (first, second) = if @listed.day < next.day { (@listed, next) } else { (next, @listed) }
  step = @calendar.step(first, second)
  if step.slip is none and not step.restarts() { @listed } else { none }
}

// With no other place to go, it stays as it's listed if one more fault explains that.
fn Case.as_lone_slip(self) -> Mark? {
  if @added_faults() == 1 { @listed } else { none }
}
