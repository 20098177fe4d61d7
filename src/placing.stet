// Finds each issue's place in the sequence, deciding whether to believe its date or its number.
import ./calendar { Calendar }
import ./chain
import ./days { Day }
import ./label { Mark }
import ./listing { Issue }
import ./outliers
import ./redating { Home }
import ./renumbering
import ./sequence { Entry }
import ./slots { Slot }
import ./supplied
import ./typos

pub data Placed {
  calendar: Calendar,
  entries: List<Entry>,  // in order of their marks' days
  unplaced: List<Issue>,
}

// `issues` are in order of date, and at least one has a mark.
pub fn place(issues: [Issue]) -> Placed {
  marks = issues.filter_map(issue => issue.mark())
  is_chained = chain.select(calendar.without_holidays(marks), marks)
  var entries = List<Entry>(), strays = List<Issue>(), index = 0
  for issue in issues {
    entry = sequence.as_listed(issue) else {
      strays.push(issue)
      continue
    }

    if is_chained[index] { entries.push(entry) } else { strays.push(issue) }
    index += 1
  }

  of_chain = sequence.learn_calendar(entries)
  strays.append(redating.take_misdated_runs(of_chain, edit entries))
  beyond = outliers.take_misdated(of_chain, edit entries)
  false_days = Set.of(beyond.filter_map(issue => issue.day))
  strays.append(beyond)
  strays.sort_by(stray => stray.date[..])

  // Strays before the chain are placed from the chain outward, so that each has a neighbor.
  early = strays.find_where(stray => stray.date >= entries[0].issue.date) else strays.size
  strays[..early].reverse()

  var placed = Placed { calendar: sequence.learn_calendar(entries), entries, unplaced: [] }
  for at, stray in strays {
    placed.put(stray, placed.find_mark(stray, strays[at + 1..], false_days))
  }

  // Only now are the gaps known, which is all that an undated issue may have to go by.
  for stray in replace(edit placed.unplaced, []) {
    placed.put(stray, if stray.day is none { placed.find_home(stray)?.mark } else { none })
  }

  placed.calendar = sequence.learn_calendar(placed.entries)
  for at in 0..placed.entries.size {
    if placed.better_date(at) is some(mark) { placed.entries[at].mark = mark }
    if placed.as_correction(at) is some(mark) { placed.entries[at].mark = mark }
  }

  supplied.flag_unspanned(placed.calendar, edit placed.entries)
  placed
}

// Whether the issue that begins at this line fits nowhere, and no gap lacks its number.
pub fn Placed.is_spare(self, line: Int) -> Bool {
  label = @unplaced.first_where(issue => issue.line == line)?.label else return false
  slots.gaps_lacking(@calendar, @entries, label).is_empty()
}

fn Placed.put(edit self, stray: Issue, place: Mark?) {
  match place {
    some(mark) => @entries.insert(slots.around(@entries, mark.day).at, Entry { issue: stray, mark })
    none => @unplaced.push(stray)
  }
}

// An issue can be in sequence and still misdated: on the wrong weekday, on its neighbor's date, or
// alone and far beyond an end of the run. If no publishing day is free for it, it's an extra.
fn Placed.better_date(self, at: Int) -> Mark? {
  entry = @entries[at]
  slot = slots.of_entry(@entries, at)
  if slot.neighbors().is_empty() { return none }
  day = entry.mark.day

  // A number that was supplied for this day is no reason to doubt it.
  is_remote = slot.is_remote(day) and entry.issue.label is not none
  if slot.is_free(@calendar, day) and not is_remote { return none }

  home = try redating.home_in(@calendar, slot, entry.issue.date, entry.mark.label)
  if home.is_holiday or (slot.is_at_an_end() and home.likeness is :unlike) { return none }
  home.mark
}

// The last issue before a restart, or of the listing, has no later one to agree with it. So if it
// puts a slip right, it looks like a misprint. This gives it back the number that was printed.
fn Placed.as_correction(self, at: Int) -> Mark? {
  Entry { issue, mark, .. } = @entries[at]
  printed = try issue.label
  if printed == mark.label or printed.volume != mark.label.volume { return none }
  if @entries.get(at + 1) is some(next) and not @calendar.step(mark, next.mark).restarts() {
    return none
  }

  // After a day off, the printed number would turn that into a loss.
  restored = Mark { ..mark, label: printed }
  if @entries.get(at - 1) is some(before) and @calendar.step(before.mark, restored).lost > 0 {
    return none
  }

  jump = printed.number - mark.label.number
  var carried = 0
  for index in reverse 1..at {
    step = @calendar.step(@entries[index - 1].mark, @entries[index].mark)
    slipped = step.slip?.numbers else 0
    carried += slipped
    if jump + slipped == 0 or jump + carried == 0 { return restored }
    if step.restarts() { break }
  }

  none
}

// Tries the explanations of a stray, from the likeliest to the least. The strays that are
// `waiting` have yet to be placed, so the days and numbers that look free may be theirs.
// `false_days` are those beyond the ends whose issues were found to belong among the rest.
fn Placed.find_mark(self, stray: Issue, waiting: [Issue], false_days: Set<Day>) -> Mark? {
  day = stray.day else {
    // If other years have its number, the gap may be that of a stray that's still waiting.
    home = try @find_home(stray)
    is_reused = home.likeness is :unlike and @entries.any(entry => entry.mark.label == stray.label)
    return if is_reused { none } else { home.mark }
  }

  slot = slots.around(@entries, day)
  is_free = slot.is_free(@calendar, day)
  listed = stray.mark() else {
    return if is_free { renumbering.find_mark(@calendar, slot, day, stray) } else { none }
  }

  if slots.has_stand_in_date(@entries, listed) { return @find_home(stray)?.mark }
  if false_days.has(day)
      and @find_home(stray) is some(home)
      and not waiting.any(other => other.day == home.mark.day) {
    return home.mark
  }

  added_faults = slot.added_faults(@calendar, listed)
  if added_faults <= 0 {
    // Far from any other issue, almost any number fits, so that's no reason to believe the date.
    home = if slot.is_near(day) { none } else { @find_home(stray) }
    return if home is some(it) and it.likeness is not :unlike { it.mark } else { listed }
  }

  if not is_free { return @find_home(stray)?.mark }

  if slot.opens_volume(@calendar, listed) { return listed }

  // A double issue can count on from one neighbor, and have its other number misprinted.
  renumbered = renumbering.find_mark(@calendar, slot, day, stray)
  if renumbered is some(mark)
      and mark.label.is_double()
      and (mark.label.number == listed.label.number or mark.label.last == listed.label.last)
      and mark.label.volume == listed.label.volume {
    return mark
  }

  // Strays that agree with each other are one slip, carried forward.
  is_carried = waiting.first()?.mark() is some(next) and @agree(slot, listed, next)

  // Renumbering an issue that counts on from its neighbor could turn a skipped date into a loss.
  if slot.continues(listed.label)
      and (is_carried or not waiting.any(other => @comes_between(other, listed, slot))) {
    return listed
  }

  // Either the number or the date is wrong. The one that looks like a typo takes the blame.
  is_misprint = renumbered is some(mark) and typos.labels_look_alike(listed.label, mark.label)
  home = if is_misprint { none } else { @find_home(stray) }
  if home is some(it) and it.likeness is not :unlike {
    // The stray that's listed on that day only leaves it if the two have each other's dates.
    is_taken = renumbered is some(mark)
      and waiting.any(other => other.day == it.mark.day and other.label != mark.label)
    if not is_taken { return it.mark }
  }

  if is_carried { return listed }
  renumbered else home?.mark else if added_faults == 1 { listed } else { none }
}

fn Placed.find_home(self, stray: Issue) -> Home? {
  redating.find_home(@calendar, @entries, stray.date, try stray.label)
}

// Whether another stray belongs between this one and its neighbor, by its date or by its number.
fn Placed.comes_between(self, other: Issue, stray: Mark, slot: Slot) -> Bool {
  if other.day is some(day) and (Slot { ..slot, before: stray }).is_free(@calendar, day) {
    return not slot.is_at_an_end()
  }

  other.label == stray.label
    and redating.home_in(@calendar, slot, other.date, stray.label) is some(home)
    and home.likeness is not :unlike
}

fn Placed.agree(self, slot: Slot, stray: Mark, other: Mark) -> Bool {
  if not slot.is_free(@calendar, other.day) or other.day == stray.day { return false }
  (first, second) = if stray.day < other.day { (stray, other) } else { (other, stray) }
  step = @calendar.step(first, second)
  step.slip is none and not step.restarts()
}
