// The regular issues in the order in which they were published.
import ./calendar { Calendar }
import ./days { show_day }
import ./label { Mark }
import ./listing { Issue }
import ./steps { Step }

// `mark` is where the issue is taken to belong, which may not be where the listing puts it.
pub data Entry {
  issue: Issue,
  mark: Mark,
  is_unspanned: Bool = false,  // only a supplied number speaks for the days just before it
}

pub fn as_listed(issue: Issue) -> Entry? { Entry { issue, mark: try issue.mark() } }

// Names an issue in evidence.
Entry is Shown {
  fn text(self) -> Text { @named("{@mark.label}") }
}

pub fn Entry.named(self, name: Str) -> Text {
  "{name} of {show_day(@mark.day)} (line {@issue.line})"
}

pub fn learn_calendar(entries: [Entry]) -> Calendar {
  calendar.learn(entries.map(entry => entry.mark))
}

spec fn are_printed_in_a_row(before: Entry, after: Entry) -> Bool {
  before.issue.label is some(first)
    and after.issue.label is some(second)
    and second.number == first.last + 1
}

// The numbers count on by one, either as they were printed or as they were corrected.
pub spec fn are_unbroken(before: Entry, after: Entry) -> Bool {
  after.mark.label.number == before.mark.label.last + 1 or are_printed_in_a_row(before, after)
}

// Unbroken numbers may hide a restart if the paper restarts nearby, the silence is long, and its
// publishing days could hold every number from 1. It has its own limits, as NOTES.md gives them, so
// that one mistake can't change both it and the code.
pub spec fn may_hide_restart(calendar: Calendar, before: Entry, after: Entry) -> Bool {
  days = after.mark.day - before.mark.day
  is_long = match (before.mark.label.volume, after.mark.label.volume) {
    (some(first), some(second)) => second > first and days > 62
    else => days >= 300
  }

  are_unbroken(before, after)
    and calendar.restarts.are_seen_near(after.mark.day)
    and is_long
    and after.mark.label.number - 1 <= calendar.room_between(before.mark.day, after.mark.day)
}

// Unbroken numbers may also hide a loss if they were supplied, and no printed ones bear them out.
pub spec fn may_hide_loss(calendar: Calendar, before: Entry, after: Entry) -> Bool {
  may_hide_restart(calendar, before, after)
    or (are_unbroken(before, after)
      and after.is_unspanned
      and not are_printed_in_a_row(before, after))
}

pub spec fn counts_on(before: Entry, after: Entry) -> Bool {
  before.mark.label.volume == after.mark.label.volume and missing_between(before, after) == 0
}

// With no volumes a step can hide a restart, which is never taken for the printer's mistake.
pub spec fn is_faultless(step: Step, after: Entry) -> Bool {
  step.slip is none
    and (step.turn is none or (step.turn == :restart_in_volume and after.mark.label.volume is none))
}

// Where an issue counts on from the one before, the step to it has no fault.
pub spec fn follow(steps: [Step], entries: [Entry]) -> Bool {
  steps.size == entries.size - 1 and every at in 0..steps.size {
    if counts_on(entries[at], entries[at + 1]) { is_faultless(steps[at], entries[at + 1]) }
  }
}

pub spec fn missing_between(before: Entry, after: Entry) -> Int {
  after.mark.label.number - before.mark.label.last - 1
}

// Numbers are missing, the empty days can hold them, and there's no reason to think that they
// restarted: they're in one volume, they usually carry on, or they're too high.
pub spec fn is_plain_loss(calendar: Calendar, before: Entry, after: Entry) -> Bool {
  room = calendar.room_between(before.mark.day, after.mark.day)
  (first, second) = (before.mark.label, after.mark.label)
  not are_unbroken(before, after)
    and 0 < missing_between(before, after) <= room
    and ((first.volume is not none and first.volume == second.volume)
      or calendar.restarts.carry_on_near(after.mark.day)
      or second.number > room + 1)
}

// The most issues that could be lost between two neighbors.
pub spec fn most_lost(calendar: Calendar, before: Entry, after: Entry) -> Int {
  if are_unbroken(before, after) { return 0 }
  min(calendar.schedule.publishing_days(before.mark.day, after.mark.day), after.mark.label.number)
}

// The step from one entry to the next.
pub fn step(calendar: Calendar, before: Entry, after: Entry) -> Step {
  claim if are_unbroken(before, after) {
    result.lost == 0 and result.is_conclusive == not may_hide_loss(calendar, before, after)
  }

  claim if counts_on(before, after) { is_faultless(result, after) }
  claim result.lost <= most_lost(calendar, before, after)
  claim if is_plain_loss(calendar, before, after) {
    result.lost == missing_between(before, after) and result.is_conclusive
  }

  corrected = calendar.step(before.mark, after.mark)

  // No correction may count a loss between two numbers that were printed in a row.
  if before.issue.label is some(first) and first.last + 1 == after.issue.label?.number {
    hides_restart = calendar.may_restart_unseen(before.mark, after.mark)
    return Step { ..corrected, lost: 0, is_conclusive: not hides_restart, hides_restart }
  }

  if after.is_unspanned and corrected.is_conclusive and corrected.lost == 0 {
    return Step { ..corrected, is_conclusive: false, is_unspanned: true }
  }

  corrected
}

pub spec fn is_unbroken(entries: [Entry]) -> Bool {
  every at in 1..entries.size { are_unbroken(entries[at - 1], entries[at]) }
}

pub spec fn hides_no_loss(calendar: Calendar, entries: [Entry]) -> Bool {
  every at in 1..entries.size { not may_hide_loss(calendar, entries[at - 1], entries[at]) }
}

pub spec fn most_lost_in(calendar: Calendar, entries: [Entry]) -> Int {
  range_list(1, entries.size).sum(at => most_lost(calendar, entries[at - 1], entries[at]))
}

// The step at position i leads from entry i to the next.
pub fn steps(calendar: Calendar, entries: [Entry]) -> List<Step> {
  require not entries.is_empty()
  claim follow(result, entries)
  claim every at in 0..result.size { result[at] == step(calendar, entries[at], entries[at + 1]) }
  claim result.sum(it => it.lost) <= most_lost_in(calendar, entries)

  List.filled_by(entries.size - 1, at => step(calendar, entries[at], entries[at + 1]))
}
