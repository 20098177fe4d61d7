// Accounts for the publishing days that have no issue: lost, skipped or in doubt.
import ./calendar { Calendar }
import ./days { Day, date_of, show_day }
import ./finding { Finding, total_lost }
import ./label { Label, Mark }
import ./listing { Supplement }
import ./sequence { Entry, is_plain_loss, may_hide_loss, may_hide_restart, missing_between }
import ./slots
import ./steps { Step }
import ./supplements

// Evidence gives a longer run of days by its two ends.
const most_days_named = 4

// The time between two neighboring issues.
data Stretch {
  before: read Entry,
  after: read Entry,
  step: Step,
  empty: List<Day>,  // the publishing days in it
  open: List<Day>,   // those of them that aren't usual holidays
}

// Each finding also names the supplements that survive from its stretch.
pub fn find(
  calendar: Calendar,
  entries: [Entry],
  steps: [Step],
  scanned: [Supplement],
) -> List<Finding> {
  proved require steps == sequence.steps(calendar, entries)
  claim total_lost(result) == steps.sum(step => step.lost)
  claim every found in result {
    found.kind is :gap or (found.kind is :skipped_date and found.lost == 0)
  }

  claim if sequence.is_unbroken(entries) {
    every found in result { found.lost == 0 }
  }

  claim if sequence.is_unbroken(entries) and sequence.hides_no_loss(calendar, entries) {
    finding.count_no_loss(result)
  }

  dated = scanned.filter(it => it.day is not none)
  var findings = List<Finding>()
  for at in 0..steps.size {
    invariant total_lost(findings) == steps[..at].sum(step => step.lost)

    (before, after) = (entries[at], entries[at + 1])
    findings.append(between(calendar, before, after).map(gap => {
      Finding { ..gap, evidence: gap.evidence + supplements.between(dated, before, after) }
    }))
  }

  findings
}

fn between(calendar: Calendar, before: Entry, after: Entry) -> List<Finding> {
  claim total_lost(result) == sequence.step(calendar, before, after).lost
  claim every found in result {
    found.kind is :gap or (found.kind is :skipped_date and found.lost == 0)
  }

  // A skipped date with unbroken issue numbers is never counted as a lost issue. Nor is it called a
  // gap, unless it may hide a restart, or only a supplied number speaks for it.
  claim if sequence.are_unbroken(before, after) {
    every found in result {
      found.lost == 0 and (found.kind is :skipped_date or may_hide_loss(calendar, before, after))
    }
  }

  // No ordinary publishing day is passed over as a day off where a restart may be hidden. Nor is
  // one of a fixed weekday where only a supplied number speaks for it.
  claim every day: Day {
    if (may_hide_restart(calendar, before, after)
          or (may_hide_loss(calendar, before, after) and calendar.has_fixed_days(day)))
        and before.mark.day < day < after.mark.day
        and calendar.schedule.is_publishing_day(day)
        and not calendar.is_holiday(day) {
      result is [found] and found.kind is :gap and found.confidence is :possible
    }
  }

  // Missing numbers that have days to hold them are reported, and counted just once.
  claim if is_plain_loss(calendar, before, after) {
    result is [found] and found.kind is :gap and found.lost == missing_between(before, after)
  }

  step = sequence.step(calendar, before, after)

  // Without this step, the proof needs a long search.
  prove if is_plain_loss(calendar, before, after) {
    step.lost == missing_between(before, after) and step.is_conclusive
  }

  stretch = Stretch(calendar, before, after, step)
  if step.lost == 0 and (step.is_conclusive or stretch.open.is_empty()) {
    days = stretch.empty.filter(day => calendar.has_fixed_days(day))
    return if days.is_empty() { [] } else { [stretch.skipped(calendar, days)] }
  }

  var found = List<Finding>()
  if stretch.doubtful(calendar) is some(doubt) { found.push(doubt) }
  if step.lost > 0 { found.push(stretch.loss(calendar)) }
  found
}

// Whether a counted loss includes this volume and number, and has this day among its days due.
pub fn has_lost(calendar: Calendar, entries: [Entry], mark: Mark) -> Bool {
  // Nothing is taken for a day off, or for a day on which the paper wasn't due.
  claim if result {
    calendar.schedule.is_publishing_day(mark.day) and any at in 1..entries.size {
      entries[at - 1].mark.day < mark.day < entries[at].mark.day
        and not sequence.are_unbroken(entries[at - 1], entries[at])
        and sequence.step(calendar, entries[at - 1], entries[at]).lost > 0
    }
  }

  at = slots.around(entries, mark.day).at
  if not (0 < at < entries.size) { return false }
  (before, after) = (entries[at - 1], entries[at])
  step = sequence.step(calendar, before, after)
  is_among_lost(mark.label, before.mark.label, after.mark.label, step)
    and Stretch(calendar, before, after, step).loss_days(calendar).has(mark.day)
}

fn is_among_lost(label: Label, before: Label, after: Label, step: Step) -> Bool {
  first = first_lost(before, step)
  is_earlier_volume =
    label.volume == before.volume or (before.volumes_to(label) > 0 and label.volumes_to(after) > 0)
  first <= label.number
    and label.last < first + step.lost
    and (label.volume == after.volume or (is_earlier_volume and not step.restarts()))
}

fn first_lost(before: Label, step: Step) -> Int {
  if step.restarts() { 1 } else { before.last + 1 }
}

fn Stretch.new(calendar: Calendar, before: Entry, after: Entry, step: Step) -> Stretch {
  empty = calendar.schedule.days_between(before.mark.day, after.mark.day)
  open = empty.filter(day => not calendar.is_holiday(day))
  Stretch { before, after, step, empty, open }
}

fn Stretch.neighbors(self) -> Text {
  "{@before.named(@name_of(@before))} is followed by {@after.named(@name_of(@after))}"
}

// A supplied number that nothing bears out is no evidence, so the listing's is given.
fn Stretch.name_of(self, neighbor: Entry) -> Text {
  if @step.is_unspanned { neighbor.issue.name() } else { "{neighbor.mark.label}" }
}

// The days that the lost issues may have appeared on. A volume's first issues come just before the
// first one that survives.
fn Stretch.loss_days(self, calendar: Calendar) -> List<Day> {
  days = if @open.size >= @step.lost { @open[..] } else { @empty[..] }
  is_dated = @step.restarts() and calendar.has_fixed_days(@after.mark.day)
  if is_dated { days.last_items(@step.lost) } else { days }
}

fn Stretch.loss(self, calendar: Calendar) -> Finding {
  days = @loss_days(calendar)
  var evidence: List<Text> = [@neighbors(), due_on(calendar, days)]
  if days.size > @step.lost and calendar.has_fixed_days(days[0]) {
    evidence.push("the numbers leave room for issues on only {@step.lost} of those days")
  }

  if days.size < @empty.size and not @step.restarts() {
    evidence.push("that leaves out {(@empty.size - days.size).with_noun("usual holiday")}")
  }

  if @step.slip is not none {
    evidence.push("the numbering also slips here, so the count may be off")
  }

  Finding {
    kind: :gap,
    date: "{date_of(days[0])}",
    confidence: if @step.slip is none { :likely } else { :possible },
    summary: "{@step.lost.with_noun("issue")} lost: {@lost_labels()}",
    evidence,
    lost: @step.lost,
    days_due: days,
  }
}

fn Stretch.lost_labels(self) -> Text {
  (before, after) = (@before.mark.label, @after.mark.label)
  first = first_lost(before, @step)

  // If the numbers carry on into a new volume, the lost ones could be in either.
  volume = if @step.restarts() or before.volume == after.volume { after.volume } else { none }
  start = "{Label(volume, first)}"
  if @step.lost == 1 { start } else { "{start} to {first + @step.lost - 1}" }
}

// The empty days that the numbers can't speak for. They aren't counted as lost.
fn Stretch.doubtful(self, calendar: Calendar) -> Finding? {
  if @step.is_conclusive { return none }
  end = if @step.lost == 0 { @after.mark.day } else { @loss_days(calendar)[0] }
  days = @open.filter(day => day < end and calendar.has_fixed_days(day))
  skips_volume = @step.slip is none and @before.mark.label.volumes_to(@after.mark.label) > 1
  if days.is_empty() and not skips_volume and not @step.hides_restart { return none }

  var evidence: List<Text> = [@neighbors()]
  if not days.is_empty() { evidence.push(due_on(calendar, days)) }
  evidence.push(
    if @step.hides_restart {
      "the numbers look unbroken, but a restart could be hidden in so long a silence"
    } else if @step.is_unspanned {
      "no printed number shows whether the paper appeared"
    } else if @step.restarts() {
      "the numbers restart, so they can't show how many issues came before"
    } else {
      "the numbering slips here, so it can't show whether the paper appeared"
    }
  )
  if skips_volume { evidence.push("a whole volume is absent") }
  Finding {
    kind: :gap,
    date: "{date_of(days.first() else @before.mark.day)}",
    confidence: :possible,
    summary: if days.is_empty() {
      "a volume may be lost"
    } else {
      "up to {days.size.with_noun("issue")} may be lost after {@name_of(@before)}"
    },
    evidence,
    days_due: days,
  }
}

fn Stretch.skipped(self, calendar: Calendar, days: [Day]) -> Finding {
  var evidence: List<Text> = [@neighbors(), due_on(calendar, days)]
  if @step.is_conclusive { evidence.push("the numbers are unbroken") }
  for day in days.first_items(most_days_named) {
    if calendar.holidays.on(day) is some(occasion) {
      evidence.push("in nearby years the paper also skipped {occasion}")
    }
  }

  Finding {
    kind: :skipped_date,
    date: "{date_of(days[0])}",
    confidence: :likely,
    summary: "{days.size.with_noun("day")} off{if @open.is_empty() { ", as usual" } else { "" }}",
    evidence,
  }
}

fn due_on(calendar: Calendar, days: [Day]) -> Text {
  (first, last) = (days[0], days[days.size - 1])
  span = "from {show_day(first)} to {show_day(last)}"
  if not calendar.has_fixed_days(first) {
    return "with no fixed weekday, it could be any day {span}"
  }

  named = if days.size <= most_days_named {
    days.map(day => show_day(day)).join(", ")
  } else {
    "{days.size.with_noun("day")} {span}"
  }

  "the paper ({calendar.schedule.rhythm_on(first)}) was due on {named}"
}
