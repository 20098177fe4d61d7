// With --sunday, a row that names no edition is filed by its date, as main or sunday. A wrong date
// can file it under the wrong one, so this puts it back before any series is made.
import ./calendar { Calendar }
import ./days { Day, sunday, weekday }
import ./editions
import ./fragments
import ./listing { Issue, Supplement, last_page, listed_under }
import ./placing { Placed }
import ./redating { Home }
import ./rows { main_edition, sunday_edition }
import ./runs
import ./sequence { Entry }
import ./slots { Slot }
import ./typos

// A gap with more days to spare has a like date for almost any number, even a true count's.
const most_spare_days = 7

// One of the two editions, as it would be placed by itself.
data Side {
  edition: Text,
  listed: List<Issue>,
  calendar: Calendar?,   // none if it has no entries
  entries: List<Entry>,  // those that are placed by their own number, or by one that looks like it
  loose: List<Issue>,    // the rest, with any pages that were joined to another number
}

// How well an issue must fit the other edition. The more that speaks for its own, the better.
type Fit =
  | any_date
  | like_date  // under a date like the typed one
  | tight      // that too, and in a gap whose numbers need nearly all of its days

pub fn refile(issues: [Issue]) -> List<Issue> {
  // No issue is added or dropped, nothing changes but editions, and one that's named is kept.
  claim result.size == issues.size
  claim every at in 0..issues.size {
    result[at] == Issue { ..issues[at], edition: result[at].edition }
      and (issues[at].is_filed_by_date or result[at].edition == issues[at].edition)
  }

  misfiled = find_misfiled(issues)
  issues.map(issue => {
    moves = issue.is_filed_by_date and misfiled.has(issue.line)
    Issue { ..issue, edition: if moves { opposite(issue.edition) } else { issue.edition } }
  })
}

fn opposite(edition: Str) -> Text {
  if edition == sunday_edition { main_edition } else { sunday_edition }
}

// The lines of the issues that belong to the opposite edition.
fn find_misfiled(issues: [Issue]) -> Set<Int> {
  if not issues.any(issue => issue.is_filed_by_date) { return Set() }
  both = issues.filter(it => it.edition == main_edition or it.edition == sunday_edition)
  if not are_apart(both) { return Set() }

  var lesser = Side(sunday_edition, both), greater = Side(main_edition, both)
  if lesser.entries.size > greater.entries.size { swap(edit lesser, edit greater) }

  // The lesser goes first, since it may be nothing but the other's issues, whose gaps are false.
  var misfiled = lesser.take_misfiled(greater)
  misfiled.add_all(greater.take_misfiled(lesser))
  misfiled
}

// Whether there are two editions that aren't one count. In one series, it doesn't matter which an
// issue is filed under, so long as each edition keeps some.
fn are_apart(both: [Issue]) -> Bool {
  if not both.any(issue => issue.mark() is not none) { return false }
  [names] = editions.join(both) else return true
  if names.size != 2 { return false }
  Set.of(placing.rejoin_and_place(both).entries.map(it => edition_on(it.mark.day))).size < 2
}

fn edition_on(day: Day) -> Text {
  if weekday(day) == sunday { sunday_edition } else { main_edition }
}

// An issue takes its pages with it, unless they bear another number.
fn lines_of(issue: Issue) -> List<Int> {
  issue.fragments.filter(it => not has_other_number(it, issue)).map(it => it.line) + [issue.line]
}

fn has_other_number(fragment: Issue, host: Issue) -> Bool {
  fragment.label is not none and fragment.label != host.label
}

fn Side.new(edition: Str, issues: [Issue]) -> Side {
  own = issues.filter(issue => issue.edition == edition)
  var side = Side { edition, listed: own, calendar: none, entries: [], loose: [] }
  if own.any(issue => issue.mark() is not none) {
    Placed { calendar, entries, unplaced } = take placing.rejoin_and_place(own)
    side = Side { ..side, calendar, entries, loose: unplaced }
  } else {
    side.loose = fragments.rejoin(own).issues
  }

  side.loose.append(side.entries.filter(it => not has_own_number(it)).map(it => it.issue))
  side.entries.retain(it => has_own_number(it))
  strangers = side.loose.flat_map(it => strangers_in(it))
    + side.entries.flat_map(it => strangers_in(it.issue))
  side.loose.append(strangers)
  side
}

fn strangers_in(issue: Issue) -> List<Issue> {
  issue.fragments.filter(it => has_other_number(it, issue))
}

fn has_own_number(entry: Entry) -> Bool {
  entry.issue.label is some(printed)
    and (printed == entry.mark.label or typos.labels_look_alike(printed, entry.mark.label))
}

// Takes out the issues that belong to the other side, and gives their lines. Misfiled entries can
// draw other issues in among them, so the rest are placed again without them.
fn Side.take_misfiled(edit self, other: Side) -> Set<Int> {
  var lines = Set<Int>()
  loop {
    leaving = @misfiled_entries(other)
    if leaving.is_empty() { break }
    lines.extend(leaving.flat_map(issue => lines_of(issue)))
    self = Side(@edition, @listed.filter(issue => not lines.has(issue.line)))
  }

  lines.extend(@loose.filter(issue => @gives_up(issue, other)).flat_map(issue => lines_of(issue)))
  lines
}

// Misfiled issues can agree with each other, so the entries are judged by the run. One is misfiled
// if most of it fits the other side, and then those that fit leave.
fn Side.misfiled_entries(self, other: Side) -> List<Issue> {
  calendar = @calendar else return []
  is_real = shows_count(@entries)
  var misfiled = List<Issue>()
  for run in runs.cut(@entries, slot => @ends_run(calendar, slot)) {
    members = run.members(@entries)

    // Successive numbers within a week are true weekdays, whatever else they would fit.
    if any_step(members, (rise, days) => rise == 1 and 0 < days < 7) { continue }
    (front, back) = run.ends(@entries)
    fit: Fit = if shows_count(members) {
      :tight
    } else if is_real and not front.is_fault(calendar) and not back.is_fault(calendar) {
      :like_date
    } else {
      :any_date
    }

    misfiled.append(runs.majority(members, entry => {
      entry.issue.is_filed_by_date and other.could_take(entry.issue, fit)
    }))
  }

  misfiled
}

// A run ends at a break. With no volumes, it also ends where the lesser part is cut off.
fn Side.ends_run(self, calendar: Calendar, slot: Slot) -> Bool {
  slot.is_break(calendar)
    or (@entries[slot.at - 1].mark.label.volume is none
      and slot.cuts_off(calendar, min(slot.at, @entries.size - slot.at)))
}

// Whether any two neighbors count on by one, or by one a week, as strays seldom would.
fn shows_count(entries: [Entry]) -> Bool {
  any_step(entries, (rise, days) => rise == 1 or (rise > 1 and 7 * rise == days))
}

// `is_wanted` is given the rise in the number from one entry to the next, and the days between
// their dates, both as listed.
fn any_step(entries: [Entry], is_wanted: fn(Int, Int) -> Bool) -> Bool {
  for at in 1..entries.size {
    before = entries[at - 1].issue.mark() else continue
    after = entries[at].issue.mark() else continue
    if is_wanted(after.label.number - before.label.last, after.day - before.day) { return true }
  }

  false
}

// Whether a loose issue belongs to the other side. This one found no like date for it, so that
// settles it. Otherwise it stays if both could take it.
fn Side.gives_up(self, issue: Issue, other: Side) -> Bool {
  if not issue.is_filed_by_date { return false }
  if issue.day is not none and other.could_take(issue, :like_date) { return true }

  // On a free day of its own volume, it could have a misprinted number instead.
  may_be_misprint = issue.day is some(day)
    and @is_free(day)
    and slots.around(@entries, day).neighbors().any(it => it.label.volume == issue.volume)
  not may_be_misprint and other.could_take(issue, :any_date) and not @could_take(issue, :any_date)
}

fn Side.is_free(self, day: Day) -> Bool {
  @calendar is some(calendar) and slots.around(@entries, day).is_free(calendar, day)
}

// Whether an issue, or these pages of one, would have a place here under another date.
fn Side.could_take(self, issue: Issue, fit: Fit) -> Bool {
  (some(calendar), some(label)) = (@calendar, issue.label) else return false

  // If it fits as it's dated, there's no sign of a wrong date.
  if issue.mark() is some(listed)
      and @is_free(listed.day)
      and slots.around(@entries, listed.day).added_faults(calendar, listed) <= 0 {
    return false
  }

  needs_like_date = fit is not :any_date and issue.day is not none
  is_part = @entries.any(entry => {
    entry.mark.label == label
      and fit_together(issue, entry.issue)
      and not (needs_like_date and typos.of_dates(issue.date, entry.mark.day) is :unlike)
  })

  if is_part { return true }
  if redating.find_home(calendar, @entries, issue.date, label) is some(home) {
    return edition_on(home.mark.day) == @edition
      and (home.has_like_date() or not needs_like_date)
      and not (fit is :tight and @spare_days(calendar, home) > most_spare_days)
  }

  // Even if no one day can be named for it, its number may be lacking, or the next at an end.
  not needs_like_date
    and ([0, @entries.size].any(end => slots.at(@entries, end).continues(label))
      or not slots.gaps_lacking(calendar, @entries, label).is_empty())
}

// The days around a home that no missing number needs.
fn Side.spare_days(self, calendar: Calendar, home: Home) -> Int {
  slot = slots.around(@entries, home.mark.day)
  (some(before), some(after)) = (slot.before, slot.after) else return home.skipped
  calendar.room_between(before.day, after.day) - calendar.step(before, after).lost
}

// Whether two parts have no page in common, and lie side by side or one within the other.
fn fit_together(one: Issue, other: Issue) -> Bool {
  one.pages[0] <= last_page(other.pages) + 1
    and other.pages[0] <= last_page(one.pages) + 1
    and not one.pages.any(page => other.pages.has(page))
}

// A supplement that names no edition goes with the issues that it was listed with. `issues` have
// been refiled.
pub fn refile_supplements(supplements: [Supplement], issues: [Issue]) -> List<Supplement> {
  claim result.size == supplements.size
  claim every at in 0..supplements.size {
    result[at] == Supplement { ..supplements[at], edition: result[at].edition }
      and (supplements[at].is_filed_by_date or result[at].edition == supplements[at].edition)
  }

  supplements.map(it => {
    moves = it.is_filed_by_date and is_misfiled(it, issues)
    Supplement { ..it, edition: if moves { opposite(it.edition) } else { it.edition } }
  })
}

// The issues that can show a supplement's edition, from the closest to the furthest.
table Kin            | shares_date: Bool | shares_volume: Bool {
  by_date_and_volume | true              | true
  by_volume          | false             | true
  by_date            | true              | false
}

// The closest kin with anything to say decide. It stays if one of them is of its own edition.
fn is_misfiled(supplement: Supplement, issues: [Issue]) -> Bool {
  other = opposite(supplement.edition)
  for kin in Kin.all {
    // A real date is never overruled by the volume alone.
    if not kin.shares_date and supplement.day is not none { continue }
    near = if kin.shares_date { listed_under(supplement.date, issues) } else { issues }
    if near.any(it => it.edition == supplement.edition and kin.allows_volume(it, supplement)) {
      return false
    }

    is_doubted = near.any(it => {
      it.edition == other and kin.allows_volume(it, supplement) and casts_doubt(it, supplement)
    })

    if is_doubted { return true }
  }

  false
}

fn Kin.allows_volume(self, issue: Issue, supplement: Supplement) -> Bool {
  not @shares_volume or issue.volume == supplement.volume
}

// An issue that names its edition says nothing against a supplement with a real date.
fn casts_doubt(issue: Issue, supplement: Supplement) -> Bool {
  issue.is_filed_by_date or supplement.day is none
}
