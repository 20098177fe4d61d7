// The regular issues in the order in which they were published.
import ./calendar { Calendar }
import ./days { show_day }
import ./label { Mark }
import ./listing { Issue }
import ./steps { Step }

// `mark` is where the issue is taken to belong, which may not be where the listing puts it.
pub data Entry { issue: Issue, mark: Mark }

pub fn as_listed(issue: Issue) -> Entry? { Entry { issue, mark: try issue.mark() } }

// Names an issue in evidence.
Entry is Shown {
  fn text(self) -> Text {
    "{@mark.label} of {show_day(@mark.day)} (line {@issue.line})"
  }
}

pub fn learn_calendar(entries: [Entry]) -> Calendar {
  calendar.learn(entries.map(entry => entry.mark))
}

// The numbers count on by one, either as they were printed or as they were corrected.
pub spec fn are_unbroken(before: Entry, after: Entry) -> Bool {
  after.mark.label.number == before.mark.label.last + 1
    or (before.issue.label is some(first)
      and after.issue.label is some(second)
      and second.number == first.last + 1)
}

pub spec fn counts_on(before: Entry, after: Entry) -> Bool {
  before.mark.label.volume == after.mark.label.volume and missing_between(before, after) == 0
}

// Where an issue counts on from the one before, the step to it is neither a slip nor a turn.
pub spec fn follow(steps: [Step], entries: [Entry]) -> Bool {
  steps.size == entries.size - 1 and every at in 0..steps.size {
    if counts_on(entries[at], entries[at + 1]) { steps[at].slip is none and steps[at].turn is none }
  }
}

pub spec fn missing_between(before: Entry, after: Entry) -> Int {
  after.mark.label.number - before.mark.label.last - 1
}

// Numbers are missing, the empty days can hold them, and there's no reason to think that they
// restarted: they're in one volume, they usually carry on, or they're too high.
pub spec fn is_plain_loss(calendar: Calendar, before: Entry, after: Entry) -> Bool {
  room = calendar.room_between(before.mark.day, after.mark.day)
  (first, second) = (before.mark.label, after.mark.label)
  not are_unbroken(before, after)
    and 0 < missing_between(before, after) <= room
    and ((first.volume is not none and first.volume == second.volume)
      or calendar.restarts.carry_on_near(after.mark.day)
      or second.number > room + 1)
}

// The most issues that could be lost between two neighbors.
pub spec fn most_lost(calendar: Calendar, before: Entry, after: Entry) -> Int {
  if are_unbroken(before, after) { return 0 }
  min(calendar.schedule.publishing_days(before.mark.day, after.mark.day), after.mark.label.number)
}

// The step from one entry to the next.
pub fn step(calendar: Calendar, before: Entry, after: Entry) -> Step {
  claim if are_unbroken(before, after) { result.lost == 0 and result.is_conclusive }
  claim if counts_on(before, after) { result.slip is none and result.turn is none }
  claim result.lost <= most_lost(calendar, before, after)
  claim if is_plain_loss(calendar, before, after) {
    result.lost == missing_between(before, after) and result.is_conclusive
  }

  corrected = calendar.step(before.mark, after.mark)

  // No correction may open a gap between two numbers that were printed in a row.
  if before.issue.label is some(first) and first.last + 1 == after.issue.label?.number {
    return Step { ..corrected, lost: 0, is_conclusive: true }
  }

  corrected
}

pub spec fn is_unbroken(entries: [Entry]) -> Bool {
  every at in 1..entries.size { are_unbroken(entries[at - 1], entries[at]) }
}

pub spec fn most_lost_in(calendar: Calendar, entries: [Entry]) -> Int {
  range_list(1, entries.size).sum(at => most_lost(calendar, entries[at - 1], entries[at]))
}

// The step at position i leads from entry i to the next.
pub fn steps(calendar: Calendar, entries: [Entry]) -> List<Step> {
  require not entries.is_empty()
  claim follow(result, entries)
  claim every at in 0..result.size { result[at] == step(calendar, entries[at], entries[at + 1]) }
  claim result.sum(it => it.lost) <= most_lost_in(calendar, entries)

  List.filled_by(entries.size - 1, at => step(calendar, entries[at], entries[at + 1]))
}
