// Where a number is blank or misprinted, the program supplies one that counts on from a neighbor's.
// That can't show that nothing is lost beside it, unless printed numbers bear it out.
import ./calendar { Calendar }
import ./sequence { Entry }

// Flags each entry that has a supplied number or follows one, if no printed numbers span the days
// just before it.
pub fn flag_unspanned(calendar: Calendar, edit entries: [Entry]) {
  // The latest entry whose place in its count is known.
  var anchor: Int? = none

  // The supplied numbers from here on have yet to meet a printed one.
  var start = 0
  for end in 0..=entries.size {
    if end < entries.size and not has_printed_number(entries[end]) {
      if opens_count(calendar, entries, end) { anchor = end }
      continue
    }

    if start < end {
      last = if anchor is some(at) and are_tied(calendar, entries, at, end) { at } else { end }
      for at in max(start, 1)..min(last + 1, entries.size) { entries[at].is_unspanned = true }
    }

    anchor = end
    start = end + 1
  }
}

fn has_printed_number(entry: Entry) -> Bool {
  entry.issue.label is some(printed)
    and printed.number == entry.mark.label.number
    and printed.last == entry.mark.label.last
}

// A printed number shows how many issues its count has had, so it speaks for the days back to the
// first of them.
fn opens_count(calendar: Calendar, entries: [Entry], at: Int) -> Bool {
  Entry { issue, mark, .. } = entries[at]
  if entries.get(at - 1) is some(before) { return calendar.step(before.mark, mark).restarts() }

  // The listing's first issue may only be left over from an earlier volume or year.
  mark.label.number == 1
    and issue.volume == mark.label.volume
    and not (entries.get(1) is some(next) and mark.is_in_year_before(next.mark))
}

// Whether the numbers show all that's missing from one entry to a later one, if there is one.
fn are_tied(calendar: Calendar, entries: [Entry], from: Int, to: Int) -> Bool {
  entries.get(to) is some(later) and calendar.step(entries[from].mark, later.mark).is_conclusive
}
