// With no volumes, an issue that's misdated beyond an end of the listing reads as the survivor of
// another count, and so joins the chain. This finds those that belong among the rest.
import ./calendar { Calendar }
import ./listing { Issue }
import ./redating
import ./sequence { Entry }
import ./slots

// A week of a daily, under a wrong year, nearly always has an issue on a Sunday.
const most_chance_fits = 6

// Works inward from each end, and stops at the first issues that are believed.
pub fn take_misdated(calendar: Calendar, edit entries: List<Entry>) -> List<Issue> {
  var taken = List<Issue>()
  while last_cut(calendar, entries) is some(at)
      and are_misdated(calendar, entries[at..], entries[..at]) {
    taken.append(entries.split_off(at).map(entry => entry.issue))
  }

  while first_cut(calendar, entries) is some(at)
      and are_misdated(calendar, entries[..at], entries[at..]) {
    taken.append(entries[..at].map(entry => entry.issue))
    entries.remove_range(0, at)
  }

  taken
}

fn first_cut(calendar: Calendar, entries: [Entry]) -> Int? {
  for at in 1..(entries.size + 1) / 2 {
    if entries[at - 1].mark.label.volume is not none { break }
    if slots.at(entries, at).cuts_off(calendar, at) { return at }
  }

  none
}

fn last_cut(calendar: Calendar, entries: [Entry]) -> Int? {
  for at in reverse entries.size / 2 + 1..entries.size {
    if entries[at].mark.label.volume is not none { break }
    if slots.at(entries, at).cuts_off(calendar, entries.size - at) { return at }
  }

  none
}

// Whether each of them has a stand-in date, or has a home among the rest. One beyond the far end
// only counts if their numbers go straight on there, since many would fit after a loss.
fn are_misdated(calendar: Calendar, outliers: [Entry], rest: [Entry]) -> Bool {
  if outliers.all(entry => slots.has_stand_in_date(rest, entry.mark)) { return true }
  listed = slots.around(rest, outliers[0].mark.day)
  not look_true(calendar, outliers, rest) and outliers.all(entry => {
    home = redating.find_home(calendar, rest, entry.issue.date, entry.mark.label) else return false
    slot = slots.around(rest, home.mark.day)
    if not slot.is_at_an_end() { return true }
    slot != listed and outliers.any(it => slot.continues(it.mark.label))
  })
}

// Whether they're a run that keeps to the paper's weekdays for too long to be chance.
fn look_true(calendar: Calendar, outliers: [Entry], rest: [Entry]) -> Bool {
  // Near the end, the rhythm was partly learned from them.
  usual = calendar.schedule.rhythm_on(rest[rest.size / 2].mark.day)
  outliers.size > most_chance_fits
    and outliers.all(entry => usual.has(entry.mark.day))
    and outliers.chunks(2).any(it => it is [one, next] and one.mark.label.next() == next.mark.label)
}
