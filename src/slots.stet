// The space between two neighboring entries, and whether an issue would fit there.
import ./calendar { Calendar }
import ./days { Day, longest_year_days }
import ./label { Label, Mark }
import ./sequence { Entry }
import ./steps { Step }

// A neighbor that's further off than this says little about an issue.
const nearby_days = 62

// A year's issues can span a little less than a year.
const shortest_year_days = 360

// No paper has been silent for five centuries.
const longest_silence_days = 500 * 365

// `at` is the position that an issue in this slot would have. A slot at an end has one neighbor.
pub data Slot { at: Int, before: Mark?, after: Mark? }

pub fn at(entries: [Entry], position: Int) -> Slot {
  Slot { at: position, before: entries.get(position - 1)?.mark, after: entries.get(position)?.mark }
}

// The slot that an entry would leave if it were taken out.
pub fn of_entry(entries: [Entry], position: Int) -> Slot {
  Slot { ..at(entries, position), after: entries.get(position + 1)?.mark }
}

pub fn around(entries: [Entry], day: Day) -> Slot {
  at(entries, entries.partition_point(entry => entry.mark.day <= day))
}

// Whether this mark's date is no date at all, but a stand-in such as 9999-12-31. That's so if it's
// ages beyond an end of the sequence, and has no volume to speak for it.
pub fn has_stand_in_date(entries: [Entry], mark: Mark) -> Bool {
  mark.label.volume is none
    and around(entries, mark.day).neighbors() is [only]
    and (only.day - mark.day).abs() > longest_silence_days
}

pub fn Slot.neighbors(self) -> List<Mark> { [@before, @after].filter_map(mark => mark) }

// Whether this is a publishing day in the slot, and so one that has no issue yet.
pub fn Slot.is_free(self, calendar: Calendar, day: Day) -> Bool {
  @encloses(day) and (calendar.schedule.is_due(day) or @is_due_at_change(calendar, day))
}

// If the rhythm changes in a slot, nothing shows on which day, so the days of both are free. An
// open end keeps its one neighbor's.
fn Slot.is_due_at_change(self, calendar: Calendar, day: Day) -> Bool {
  [@before, @after].any(it => it is some(mark) and calendar.schedule.rhythm_on(mark.day).has(day))
}

pub fn Slot.free_days(self, calendar: Calendar) -> List<Day> {
  (first, last) = @bounds()
  var free = List<Day>()
  for day in first + 1..last {
    if @is_free(calendar, day) { free.push(day) }
  }

  free
}

pub fn Slot.encloses(self, day: Day) -> Bool {
  (@before?.day else day - 1) < day < (@after?.day else day + 1)
}

pub fn Slot.is_at_an_end(self) -> Bool { @before is none or @after is none }

// The days that enclose the slot. An open end stops short where the calendar does.
pub fn Slot.bounds(self) -> (Day, Day) {
  match (@before, @after) {
    (some(before), some(after)) => (before.day, after.day)
    (some(before), none) => (before.day, Day.of(before.day + nearby_days) else before.day)
    (none, some(after)) => (Day.of(after.day - nearby_days) else after.day, after.day)
    (none, none) => panic("a sequence isn't empty")
  }
}

// A quick test that rules out most slots: the label has to be within reach of a neighbor's.
pub fn Slot.could_hold(self, label: Label) -> Bool {
  (first, last) = @bounds()
  days = last - first - 1
  if days <= 0 { return false }
  (@before is some(before) and before.label.is_within(days, label))
    or (@after is some(after) and label.is_within(days, after.label))
    or @spans_volume_of(label)
}

fn Slot.spans_volume_of(self, label: Label) -> Bool {
  (some(before), some(after)) = (@before, @after) else return false
  before.label.volumes_to(label) > 0 and label.volumes_to(after.label) > 0
}

// The slot of each gap that lacks this volume and number, be it a counted loss or a possible one.
pub fn gaps_lacking(calendar: Calendar, entries: [Entry], label: Label) -> List<Slot> {
  var gaps = List<Slot>()
  for position in 1..entries.size {
    slot = at(entries, position)
    if not slot.could_hold(label) and slot.days() < shortest_year_days { continue }
    step = sequence.step(calendar, entries[position - 1], entries[position])
    gaps.grow_by(slot.count_gaps_lacking(calendar, step, label), slot)
  }

  gaps
}

fn Slot.days(self) -> Int {
  (first, last) = @bounds()
  last - first
}

// Whether issues may be missing here that the numbers can't show. `step` leads across the slot.
// With no fixed weekday, no day was due, so none counts as empty.
fn Slot.has_possible_gap(self, calendar: Calendar, step: Step) -> Bool {
  not step.is_conclusive and @after is some(after) and calendar.has_fixed_days(after.day)
}

// `step` leads across the slot. At a restart it can have two gaps: the new count's first issues,
// which are lost, and the days before those.
fn Slot.count_gaps_lacking(self, calendar: Calendar, step: Step, label: Label) -> Size {
  (some(before), some(after)) = (@before, @after) else return 0
  room = calendar.room_between(before.day, after.day)
  is_gap = step.skips_issues() or @has_possible_gap(calendar, step)
  leads_up = is_gap and label.is_within(room, after.label)
  if not step.restarts() {
    is_between = before.label.last < label.number and label.last < after.label.number
    follows = is_gap and before.label.is_within(room, label)
    return if is_between and (leads_up or follows or @spans_volume_of(label)) { 1 } else { 0 }
  }

  // The days that the new count doesn't need are left for the end of the old one, or for whole
  // volumes. With no volumes, only their span shows that there was one.
  spare = room - (after.label.number - 1)
  spans_year = label.volume is none
    and after.label.volume is none
    and spare * @days() >= room * shortest_year_days
  is_earlier = (is_gap and before.label.is_within(spare, label))
    or (label.last <= spare and (spans_year or @spans_volume_of(label)))
  if leads_up and is_earlier and step.lost > 0 { return 2 }
  if leads_up or is_earlier { 1 } else { 0 }
}

pub fn Slot.is_fault(self, calendar: Calendar) -> Bool { faults(calendar, @before, @after) > 0 }

pub fn Slot.is_plain_gap(self, calendar: Calendar) -> Bool {
  not @is_at_an_end() and not @is_fault(calendar)
}

// Whether the numbers fail to tie the two sides together: the sequence ends here, has a fault, is
// silent for over a year, or restarts after a long silence.
pub fn Slot.is_break(self, calendar: Calendar) -> Bool {
  (some(before), some(after)) = (@before, @after) else return true
  days = after.day - before.day
  calendar.is_fault(before, after)
    or @is_silence()
    or (days > nearby_days and calendar.step(before, after).turn == :restart_in_volume)
}

// Whether the sequence ends here, or is silent for over a year.
pub fn Slot.is_silence(self) -> Bool {
  (some(before), some(after)) = (@before, @after) else return true
  after.day - before.day > longest_year_days
}

pub fn Slot.is_near(self, day: Day) -> Bool {
  @neighbors().any(neighbor => (neighbor.day - day).abs() <= nearby_days)
}

pub fn Slot.is_within_a_year(self, day: Day) -> Bool {
  @neighbors().any(neighbor => (neighbor.day - day).abs() <= longest_year_days)
}

// Whether this day is far out beyond an end of the sequence.
pub fn Slot.is_remote(self, day: Day) -> Bool { @is_at_an_end() and not @is_near(day) }

// Whether it's too long to be a true silence, so that one of its ends has a wrong date.
pub fn Slot.lasts_for_ages(self) -> Bool { @days() > longest_silence_days }

// Whether this many issues on one side of the slot are cut off from the rest: more than that may be
// missing in it, or it lasts for ages. A short loss within one count is too common to cut any off.
pub fn Slot.cuts_off(self, calendar: Calendar, count: Int) -> Bool {
  (some(before), some(after)) = (@before, @after) else return false
  step = calendar.step(before, after)
  if not step.restarts() and @days() <= nearby_days { return false }
  missing = if @has_possible_gap(calendar, step) {
    calendar.room_between(before.day, after.day)
  } else {
    step.lost
  }

  missing > count or @lasts_for_ages()
}

// Whether the numbers would be unbroken between this label and one of the neighbors. They may carry
// on into a new volume, so it can have the other neighbor's.
pub fn Slot.continues(self, label: Label) -> Bool {
  @neighbors().any(neighbor => neighbor.label.volume == label.volume)
    and (@before?.label.last == label.number - 1 or @after?.label.number == label.last + 1)
}

// Whether this is no. 1 of the next volume, or of the next year if the paper has no volumes.
pub fn Slot.opens_volume(self, calendar: Calendar, mark: Mark) -> Bool {
  before = @before else return false
  mark.label.number == 1
    and not calendar.is_fault(before, mark)
    and (before.label.volumes_to(mark.label) == 1 or calendar.is_new_year(before, mark))
}

// Whether this mark would count on to or from a neighbor's across a hidden restart.
pub fn Slot.hides_restart_beside(self, calendar: Calendar, mark: Mark) -> Bool {
  (@before is some(before) and calendar.step(before, mark).hides_restart)
    or (@after is some(after) and calendar.step(mark, after).hides_restart)
}

// How many more faults the numbering would have with this mark in the slot. With none, it fits.
pub fn Slot.added_faults(self, calendar: Calendar, mark: Mark) -> Int {
  faults(calendar, @before, mark)
    + faults(calendar, mark, @after)
    - faults(calendar, @before, @after)
}

fn faults(calendar: Calendar, before: Mark?, after: Mark?) -> Int {
  if before is some(first) and after is some(second) and calendar.is_fault(first, second) {
    1
  } else {
    0
  }
}
