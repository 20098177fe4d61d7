// Puts a series' issues in sequence: first those whose dates and numbers agree, and then the rest.
import ./calendar { Calendar }
import ./chain
import ./fragments
import ./label { Mark }
import ./listing { Issue }
import ./outliers
import ./redating
import ./sequence { Entry }
import ./slots
import ./strays { Stray }
import ./supplied

pub data Placed {
  calendar: Calendar,
  entries: List<Entry>,  // in order of their marks' days
  unplaced: List<Issue>,
}

// Joins the parts of each issue, and places the issues. `listed` are in order of date, and at least
// one has a mark. Parts that may be two issues are tried as two, and only joined if one of them has
// no place.
pub fn rejoin_and_place(listed: [Issue]) -> Placed {
  rejoined = fragments.rejoin(listed)
  placed = place(rejoined.issues)
  to_join = rejoined.doubts.filter(it => placed.is_spare(it.fragment) or placed.is_spare(it.host))
  if to_join.is_empty() { placed } else { place(fragments.rejoin(listed, to_join).issues) }
}

fn place(issues: [Issue]) -> Placed {
  var entries = List<Entry>()
  unchained = build_chain(issues, edit entries)
  waiting = gather_strays(unchained, edit entries)

  var placed = Placed { calendar: sequence.learn_calendar(entries), entries, unplaced: [] }
  placed.put_strays(waiting)
  placed.put_undated_in_gaps()

  placed.calendar = sequence.learn_calendar(placed.entries)
  placed.revise_marks()
  supplied.flag_unspanned(placed.calendar, edit placed.entries)
  placed
}

// Adds the issues that agree with each other to `entries`, and returns the rest.
fn build_chain(issues: [Issue], edit entries: List<Entry>) -> List<Issue> {
  marks = issues.filter_map(issue => issue.mark())
  is_chained = chain.select(calendar.without_holidays(marks), marks)
  var unchained = List<Issue>(), index = 0
  for issue in issues {
    entry = sequence.as_listed(issue) else {
      unchained.push(issue)
      continue
    }

    if is_chained[index] { entries.push(entry) } else { unchained.push(issue) }
    index += 1
  }

  unchained
}

// Misdated issues can agree well enough to be chained, so this takes those out. It returns them
// with the unchained, in the order in which they're to be placed.
fn gather_strays(take unchained: List<Issue>, edit entries: List<Entry>) -> List<Stray> {
  of_chain = sequence.learn_calendar(entries)
  var issues = unchained
  issues.append(redating.take_misdated_runs(of_chain, edit entries))
  beyond = outliers.take_misdated(of_chain, edit entries)
  outlying_days = Set.of(beyond.filter_map(issue => issue.day))
  issues.append(beyond)
  issues.sort_by(issue => issue.date[..])

  // Strays before the chain are placed from the chain outward, so that each has a neighbor.
  early = issues.find_where(issue => issue.date >= entries[0].issue.date) else issues.size
  issues[..early].reverse()

  var waiting = List<Stray>()
  for issue in take issues {
    is_outlier = issue.day is some(day) and outlying_days.has(day)
    waiting.push(Stray { issue, is_outlier })
  }

  waiting
}

fn Placed.put_strays(edit self, waiting: [Stray]) {
  for at, stray in waiting {
    @put(stray.issue, strays.find_mark(@calendar, @entries, stray, waiting[at + 1..]))
  }
}

// The gaps are only known once the strays are in, and they're all that an undated issue may have to
// go by.
fn Placed.put_undated_in_gaps(edit self) {
  for issue in replace(edit @unplaced, []) {
    home = if issue.day is none and issue.label is some(label) {
      redating.find_home(@calendar, @entries, issue.date, label)
    } else {
      none
    }

    @put(issue, home?.mark)
  }
}

// Looks again at each entry, now that its neighbors are known.
fn Placed.revise_marks(edit self) {
  for at in 0..@entries.size {
    if @better_date(at) is some(mark) { @entries[at].mark = mark }
    if @as_correction(at) is some(mark) { @entries[at].mark = mark }
  }
}

// Whether the issue that begins at this line fits nowhere, and no gap lacks its number.
fn Placed.is_spare(self, line: Int) -> Bool {
  label = @unplaced.first_where(issue => issue.line == line)?.label else return false
  slots.gaps_lacking(@calendar, @entries, label).is_empty()
}

fn Placed.put(edit self, issue: Issue, place: Mark?) {
  match place {
    some(mark) => @entries.insert(slots.around(@entries, mark.day).at, Entry { issue, mark })
    none => @unplaced.push(issue)
  }
}

// An issue can be in sequence and still misdated: on the wrong weekday, on its neighbor's date, or
// alone and far beyond an end of the run. If no publishing day is free for it, it's an extra.
fn Placed.better_date(self, at: Int) -> Mark? {
  entry = @entries[at]
  slot = slots.of_entry(@entries, at)
  if slot.neighbors().is_empty() { return none }
  day = entry.mark.day

  // A number that was supplied for this day is no reason to doubt it.
  is_remote = slot.is_remote(day) and entry.issue.label is not none
  if slot.is_free(@calendar, day) and not is_remote { return none }

  home = try redating.home_in(@calendar, slot, entry.issue.date, entry.mark.label)
  if home.is_holiday or (slot.is_at_an_end() and not home.has_like_date()) { return none }
  home.mark
}

// The last issue before a restart, or of the listing, has no later one to agree with it. So if it
// puts a slip right, it looks like a misprint. This gives it back the number that was printed.
fn Placed.as_correction(self, at: Int) -> Mark? {
  Entry { issue, mark, .. } = @entries[at]
  printed = try issue.label
  if printed == mark.label or printed.volume != mark.label.volume { return none }
  if @entries.get(at + 1) is some(next) and not @calendar.step(mark, next.mark).restarts() {
    return none
  }

  // After a day off, the printed number would turn that into a loss.
  restored = Mark { ..mark, label: printed }
  if @entries.get(at - 1) is some(before) and @calendar.step(before.mark, restored).lost > 0 {
    return none
  }

  jump = printed.number - mark.label.number
  var carried = 0
  for index in reverse 1..at {
    step = @calendar.step(@entries[index - 1].mark, @entries[index].mark)
    slipped = step.slip?.numbers else 0
    carried += slipped
    if jump + slipped == 0 or jump + carried == 0 { return restored }
    if step.restarts() { break }
  }

  none
}
