// Finds the number that an issue's date points to, for one whose own is blank or can't be believed.
import ./calendar { Calendar }
import ./days { Day, date_of }
import ./label { Label, Mark, Number }
import ./listing { Issue }
import ./slots { Slot }

// The label that an issue of this day should have had, if its neighbors leave one for it.
pub fn find_mark(calendar: Calendar, slot: Slot, day: Day, issue: Issue) -> Mark? {
  // Months beyond an end, a printed number is left to speak for itself. A blank one can't.
  if slot.is_remote(day) and (issue.label is not none or not slot.is_within_a_year(day)) {
    return none
  }

  in_own_volume = labels_in(calendar, issue.volume, slot, day)
  expected = (in_own_volume + expected_labels(calendar, slot, day)).filter_map(it => it)
  var labels = List<Label>()
  if issue.label is some(label) {
    for neighbor in slot.neighbors() {
      labels.push(Label { ..label, volume: neighbor.label.volume })
    }

    if label.is_double() {
      for more in [label.last - label.number, 1] {
        labels.append(expected.flat_map(it => it.doubles(more)))
      }
    }
  }

  (labels + expected)
    .map(label => Mark { day, label })
    .first_where(mark => slot.added_faults(calendar, mark) <= 0)
}

// The labels that it could have had in the volume that it's listed under, where a new one begins.
fn labels_in(calendar: Calendar, volume: Number?, slot: Slot, day: Day) -> List<Label?> {
  (some(listed), some(before)) = (volume, slot.before) else return []
  ahead = listed - (before.label.volume else return [])
  counted_on = Label.checked(volume, before.label.last + 1)
  after = slot.after else {
    return if ahead != 1 {
      []
    } else if calendar.restarts.carry_on_near(day) {
      [counted_on]
    } else {
      [Label(volume, 1)]
    }
  }

  volumes = before.label.volumes_to(after.label)
  if volumes == 0 or not (0 <= ahead <= volumes) { return [] }
  counted_back = count_back(calendar, day, after)
  if not calendar.step(before, after).restarts() {
    return [counted_on, Label.checked(volume, counted_back)]
  }

  if ahead == 0 { return [counted_on] }
  [Label.checked(volume, if volume == after.label.volume { max(counted_back, 1) } else { 1 })]
}

// The number for this day, if the paper appeared on every publishing day up to a later issue.
fn count_back(calendar: Calendar, day: Day, later: Mark) -> Int {
  later.label.number - 1 - calendar.room_between(day, later.day)
}

// The lowest number that fits comes first, which leaves the most for the strays that follow.
fn expected_labels(calendar: Calendar, slot: Slot, day: Day) -> List<Label?> {
  after = slot.after else return [slot.before?.label.next()]
  before = slot.before else return [Label.checked(after.label.volume, after.label.number - 1)]
  counted_back = count_back(calendar, day, after)
  year = date_of(day).year
  is_in_new_year = date_of(before.day).year < year and year == date_of(after.day).year
  if calendar.step(before, after).restarts() and (counted_back >= 1 or is_in_new_year) {
    return [Label.checked(after.label.volume, max(counted_back, 1)), before.label.next()]
  }

  [before.label.next(), Label.checked(after.label.volume, counted_back)]
}
