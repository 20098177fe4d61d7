// The space between two neighboring entries, and whether an issue would fit there.
import ./calendar { Calendar }
import ./days { Day }
import ./label { Label, Mark }
import ./sequence { Entry }

// Beyond an end of the sequence, an issue further off than this can't be judged by its neighbor.
const nearby_days = 62

// `at` is the position that an issue in this slot would have. A slot at an end has one neighbor.
pub data Slot { at: Int, before: Mark?, after: Mark? }

pub fn at(entries: [Entry], position: Int) -> Slot {
  Slot { at: position, before: entries.get(position - 1)?.mark, after: entries.get(position)?.mark }
}

pub fn around(entries: [Entry], day: Day) -> Slot {
  at(entries, entries.partition_point(entry => entry.mark.day <= day))
}

pub fn Slot.neighbors(self) -> List<Mark> { [@before, @after].filter_map(mark => mark) }

// Whether this is a publishing day in the slot, and so one that has no issue yet.
pub fn Slot.is_free(self, calendar: Calendar, day: Day) -> Bool {
  (@before?.day else day - 1) < day < (@after?.day else day + 1) and calendar.schedule.is_due(day)
}

pub fn Slot.is_near(self, day: Day) -> Bool {
  [neighbor] = @neighbors() else return true
  (neighbor.day - day).abs() <= nearby_days
}

// Whether the numbers would be unbroken between this label and one of the neighbors.
pub fn Slot.continues(self, label: Label) -> Bool {
  (@before is some(before) and before.label.is_just_before(label))
    or (@after is some(after) and label.is_just_before(after.label))
}

// How many more faults the numbering would have with this mark in the slot. With none, it fits.
pub fn Slot.added_faults(self, calendar: Calendar, mark: Mark) -> Int {
  faults(calendar, @before, mark)
    + faults(calendar, mark, @after)
    - faults(calendar, @before, @after)
}

fn faults(calendar: Calendar, before: Mark?, after: Mark?) -> Int {
  if before is some(first) and after is some(second) and calendar.is_fault(first, second) {
    1
  } else {
    0
  }
}
