// One page's date or number can be wrong while the rest of its issue's are right. Left alone, it
// would be a phantom issue and a missing page, so it's joined to the issue that lacks it.
import ./label { Label }
import ./listing { Issue, last_page, page_span }
import ./typos { Likeness }

// This many issues on each side show an issue's usual length. It's a week of a daily.
const nearby_issues = 7

// The lines of two parts with one date and two numbers, which may each be an issue.
pub data Doubt { fragment: Int, host: Int }

pub data Rejoined { issues: List<Issue>, doubts: List<Doubt> }

// What it shows that a fragment's pages fit a host's.
type Bond =
  | sure      // the two are one issue
  | doubtful  // they have two numbers, and are only one issue if one of them has no place
  | chance    // they're two issues, whose pages happen to fit

data Host { at: Int, bond: Bond }

// The parts as they're listed, and what has been made of them so far, by position.
data Parts {
  listed: [Issue],
  by_label: Map<Label?, List<Int>>,
  by_date: Map<Text, List<Int>>,
  grown: List<Issue>,        // each with the fragments that it has taken in
  joined: Set<Int> = Set(),  // those fragments
}

// Keeps the issues in order. Parts that are in doubt are left apart, unless they're in
// `join_anyway`.
pub fn rejoin(listed: [Issue], join_anyway: [Doubt] = []) -> Rejoined {
  positions = List.filled_by(listed.size, at => at)
  var parts = Parts {
    listed,
    by_label: positions.group_by(at => listed[at].label),
    by_date: positions.group_by(at => listed[at].date),
    grown: listed,
  }

  // The fullest go first, so that an issue that has taken in a fragment never becomes one.
  var doubts = List<Doubt>()
  for at in positions.sorted_by(it => weight(listed[it])).reversed() {
    host = parts.best_host(at) else continue
    doubt = Doubt { fragment: listed[at].line, host: listed[host.at].line }
    if host.bond is :sure or join_anyway.has(doubt) {
      parts.join(at, host.at)
    } else {
      doubts.push(doubt)
    }
  }

  issues = positions.filter(at => not parts.joined.has(at)).map(at => parts.grown[at])
  Rejoined { issues, doubts }
}

fn Parts.join(edit self, at: Int, host: Int) {
  @grown[host].pages.extend(@listed[at].pages)
  @grown[host].pages.sort()
  @grown[host].fragments.push(@listed[at])
  @joined.add(at)
}

// Of the hosts that a part fits, the one whose date is its own or most like it.
fn Parts.best_host(self, at: Int) -> Host? {
  fragment = @listed[at]
  fitting = @hosts(at)

  // An impossible date says nothing against a host, so it's enough that no other would fit.
  believable = fitting.filter(host => {
    @listed[host.at].date == fragment.date
      or likeness(fragment, @listed[host.at]) is not :unlike
      or (fragment.day is none and fitting.size == 1)
  })

  believable.max_by(host => Int(likeness(fragment, @listed[host.at])))
}

// The parts with its number or its date that a part fits by more than chance.
fn Parts.hosts(self, at: Int) -> List<Host> {
  fragment = @listed[at]
  same_label: List<Int> = if fragment.label is none { [] } else { @by_label[fragment.label] }
  (same_label + @by_date[fragment.date])
    .filter(other => @fits(at, other))
    .map(other => Host { at: other, bond: @bond(at, other) })
    .filter(host => host.bond is not :chance)
}

// Whether a part's pages could be those that a fuller one lacks.
fn Parts.fits(self, at: Int, host: Int) -> Bool {
  fragment = @listed[at]
  if weight(@listed[host]) <= weight(fragment) or @joined.has(host) { return false }
  if completes(fragment, @grown[host]) {
    return @listed[host].date == fragment.date or not are_two_issues(@listed, at, host)
  }

  extends(fragment, @grown[host], nearby(@listed, host)) and not are_two_issues(@listed, at, host)
}

fn Parts.bond(self, at: Int, host: Int) -> Bond {
  (fragment, label) = (@listed[at], @listed[host].label)
  if fragment.label is none or label is none or fragment.label == label { return :sure }
  if fragment.day is not none {
    return if @looks_whole(at, host) { :doubtful } else { :sure }
  }

  // Any number of issues can share a date that isn't real, and a blank one says nothing at all.
  if fragment.date == "" or @looks_whole(at, host) { :chance } else { :doubtful }
}

// Whether a part is as long as most issues around its host, or the next number's pages go straight
// on from it. If that's the host, it could be the host's front, unless it opens the volume.
fn Parts.looks_whole(self, at: Int, host: Int) -> Bool {
  (part, around) = (@listed[at], nearby(@listed, host))
  if 2 * around.count(it => page_span(it.pages) <= page_span(part.pages)) > around.size {
    return true
  }

  @leads_on(at)
    and (@listed[host].label != part.label?.next() or (part.pages[0] == 1 and @leads_on(host)))
}

fn Parts.leads_on(self, at: Int) -> Bool {
  next = @listed[at].label?.next() else return false
  later = @by_label.get(next) else return false
  later.any(it => @listed[it].pages[0] == last_page(@listed[at].pages) + 1)
}

// Of two parts of an issue, the one that weighs more is believed.
fn weight(issue: Issue) -> (Bool, Int, Int) {
  (issue.mark() is not none, issue.pages.size, -issue.pages[0])
}

// Whether a fragment's pages lie among the host's, or make it up from page 1 with no overlap.
fn completes(fragment: Issue, host: Issue) -> Bool {
  (first, last) = (host.pages[0], host.pages[host.pages.size - 1])
  is_inside = fragment.pages.all(page => first < page < last)
  is_beside = min(first, fragment.pages[0]) == 1 and fragment.pages[0] <= last + 1
  (is_inside or is_beside) and not fragment.pages.any(page => host.pages.has(page))
}

// Whether a fragment is the front or the back of a host whose page numbers run on. A thin issue
// could adjoin the host too, so one that has a number must be a lone page, or make up the usual
// length.
fn extends(fragment: Issue, host: Issue, around: [Issue]) -> Bool {
  adjoins =
    fragment.pages[0] == last_page(host.pages) + 1 or host.pages[0] == last_page(fragment.pages) + 1
  if not adjoins or host.day is none { return false }
  if fragment.label is none { return true }
  length = page_span(fragment.pages)
  agreeing = around.count(it => {
    if length == 1 {
      it.pages.size > 1
    } else {
      page_span(it.pages) == length + page_span(host.pages)
    }
  })

  2 * agreeing > around.size
}

fn nearby(listed: [Issue], at: Int) -> [Issue] {
  listed[max(at - nearby_issues, 0)..min(at + nearby_issues + 1, listed.size)]
}

// Whether two parts with one number have their own places in the listing. They can when the printer
// repeats a number, or when a paper with no volumes uses it each year.
fn are_two_issues(listed: [Issue], one: Int, other: Int) -> Bool {
  higher = if listed[one].pages[0] > listed[other].pages[0] { one } else { other }
  (is_in_sequence(listed, one) and is_in_sequence(listed, other))
    or runs_on_between_neighbors(listed, higher)
}

// Whether the numbers count on, or restart, both to an issue and from it.
fn is_in_sequence(listed: [Issue], at: Int) -> Bool {
  label = listed[at].label else return false
  before = listed.get(at - 1)?.label else return false
  after = listed.get(at + 1)?.label else return false
  follows(before, label) and follows(label, after)
}

fn follows(before: Label, after: Label) -> Bool {
  after.number == before.last + 1 or (after.number == 1 and before.last > 1)
}

// Where page numbers run on, a volume's second issue would complete a first one. It's told from a
// part of that by going straight on from an earlier date's pages, to an issue that's no longer.
fn runs_on_between_neighbors(listed: [Issue], at: Int) -> Bool {
  before = listed.get(at - 1) else return false
  after = listed.get(at + 1) else return false
  issue = listed[at]
  before.date != issue.date
    and issue.pages[0] == last_page(before.pages) + 1
    and after.pages[0] == last_page(issue.pages) + 1
    and after.pages.size <= max(before.pages.size, issue.pages.size)
}

// How alike the dates of two parts are, if they bear the same number.
fn likeness(fragment: Issue, host: Issue) -> Likeness {
  if fragment.label is none or fragment.label != host.label { return :unlike }
  host.day.map(day => typos.of_dates(fragment.date, day)) else :unlike
}
