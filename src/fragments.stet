// One page's date or number can be wrong while the rest of its issue's are right. Left alone, it
// would be a phantom issue and a missing page, so it's joined to the issue that lacks it.
import ./label { Label }
import ./listing { Issue, last_page, page_span }
import ./typos { Likeness }

// This many issues on each side show an issue's usual length. It's a week of a daily.
const nearby_issues = 7

// The lines of two parts with one date and two numbers, which may each be an issue.
pub data Doubt { fragment: Int, host: Int }

pub data Rejoined { issues: List<Issue>, doubts: List<Doubt> }

// Keeps the issues in order. Parts that are in doubt are left apart, unless they're `settled`.
pub fn rejoin(listed: [Issue], settled: [Doubt] = []) -> Rejoined {
  var issues = copy listed
  positions = List.filled_by(listed.size, at => at)
  by_label = positions.group_by(at => listed[at].label)
  by_date = positions.group_by(at => listed[at].date)
  var joined = Set<Int>(), doubts = List<Doubt>()

  // The fullest go first, so that an issue that has taken in a fragment never becomes one.
  for at in positions.sorted_by(it => weight(listed[it])).reversed() {
    fragment = listed[at]
    same_label: List<Int> = if fragment.label is none { [] } else { by_label[fragment.label] }
    var fitting = (same_label + by_date[fragment.date]).filter(other => {
      weight(listed[other]) > weight(fragment)
        and not joined.has(other)
        and if completes(fragment, issues[other]) {
          listed[other].date == fragment.date or not are_two_issues(listed, at, other)
        } else {
          extends(fragment, issues[other], nearby(listed, other))
            and not are_two_issues(listed, at, other)
        }
    })

    fitting.retain(other => bond(listed, by_label, at, other) is not :chance)

    // An impossible date says nothing against a host, so it's enough that no other would fit.
    hosts = fitting.filter(other => {
      listed[other].date == fragment.date
        or likeness(fragment, listed[other]) is not :unlike
        or (fragment.day is none and fitting.size == 1)
    })

    host = hosts.max_by(other => Int(likeness(fragment, listed[other]))) else continue
    doubt = Doubt { fragment: fragment.line, host: listed[host].line }
    if bond(listed, by_label, at, host) is :doubtful and not settled.has(doubt) {
      doubts.push(doubt)
      continue
    }

    issues[host].pages.extend(fragment.pages)
    issues[host].pages.sort()
    issues[host].fragments.push(fragment)
    joined.add(at)
  }

  Rejoined { issues: positions.filter(at => not joined.has(at)).map(at => issues[at]), doubts }
}

// What it shows that a fragment's pages fit a host's.
type Bond = sure | doubtful | chance

fn bond(listed: [Issue], by_label: Map<Label?, List<Int>>, at: Int, host: Int) -> Bond {
  (fragment, label) = (listed[at], listed[host].label)
  if fragment.label is none or label is none or fragment.label == label { return :sure }
  is_whole = looks_whole(listed, by_label, at, host)
  if fragment.day is not none {
    return if is_whole { :doubtful } else { :sure }
  }

  // Any number of issues can share a date that isn't real, and a blank one says nothing at all.
  if is_whole or fragment.date == "" { :chance } else { :doubtful }
}

// Whether a part is as long as most issues around its host, or the next number's pages go straight
// on from it. If that's the host, it could be the host's front, unless it opens the volume.
fn looks_whole(listed: [Issue], by_label: Map<Label?, List<Int>>, at: Int, host: Int) -> Bool {
  (part, around) = (listed[at], nearby(listed, host))
  if 2 * around.count(it => page_span(it.pages) <= page_span(part.pages)) > around.size {
    return true
  }

  leads_on(listed, by_label, at)
    and (listed[host].label != part.label?.next()
      or (part.pages[0] == 1 and leads_on(listed, by_label, host)))
}

fn leads_on(listed: [Issue], by_label: Map<Label?, List<Int>>, at: Int) -> Bool {
  next = listed[at].label?.next() else return false
  later = by_label.get(next) else return false
  later.any(it => listed[it].pages[0] == last_page(listed[at].pages) + 1)
}

// Of two parts of an issue, the one that weighs more is believed.
fn weight(issue: Issue) -> (Bool, Int, Int) {
  (issue.mark() is not none, issue.pages.size, -issue.pages[0])
}

// Whether a fragment's pages lie among the host's, or make it up from page 1 with no overlap.
fn completes(fragment: Issue, host: Issue) -> Bool {
  (first, last) = (host.pages[0], host.pages[host.pages.size - 1])
  is_inside = fragment.pages.all(page => first < page < last)
  is_beside = min(first, fragment.pages[0]) == 1 and fragment.pages[0] <= last + 1
  (is_inside or is_beside) and not fragment.pages.any(page => host.pages.has(page))
}

// Whether a fragment is the front or the back of a host whose page numbers run on. A thin issue
// could adjoin the host too, so one that has a number must be a lone page, or make up the usual
// length.
fn extends(fragment: Issue, host: Issue, around: [Issue]) -> Bool {
  adjoins =
    fragment.pages[0] == last_page(host.pages) + 1 or host.pages[0] == last_page(fragment.pages) + 1
  if not adjoins or host.day is none { return false }
  if fragment.label is none { return true }
  length = page_span(fragment.pages)
  agreeing = around.count(it => {
    if length == 1 {
      it.pages.size > 1
    } else {
      page_span(it.pages) == length + page_span(host.pages)
    }
  })

  2 * agreeing > around.size
}

fn nearby(listed: [Issue], at: Int) -> [Issue] {
  listed[max(at - nearby_issues, 0)..min(at + nearby_issues + 1, listed.size)]
}

// Whether two parts with one number have their own places in the listing. They can when the printer
// repeats a number, or when a paper with no volumes uses it each year.
fn are_two_issues(listed: [Issue], one: Int, other: Int) -> Bool {
  (is_in_sequence(listed, one) and is_in_sequence(listed, other))
    or is_whole(listed, if listed[one].pages[0] > listed[other].pages[0] { one } else { other })
}

// Whether the numbers count on, or restart, both to an issue and from it.
fn is_in_sequence(listed: [Issue], at: Int) -> Bool {
  label = listed[at].label else return false
  before = listed.get(at - 1)?.label else return false
  after = listed.get(at + 1)?.label else return false
  follows(before, label) and follows(label, after)
}

fn follows(before: Label, after: Label) -> Bool {
  after.number == before.last + 1 or (after.number == 1 and before.last > 1)
}

// Where page numbers run on, a volume's second issue would complete a first one. It's told from a
// part of that by going straight on from an earlier date's pages, to an issue that's no longer.
fn is_whole(listed: [Issue], at: Int) -> Bool {
  before = listed.get(at - 1) else return false
  after = listed.get(at + 1) else return false
  issue = listed[at]
  before.date != issue.date
    and issue.pages[0] == last_page(before.pages) + 1
    and after.pages[0] == last_page(issue.pages) + 1
    and after.pages.size <= max(before.pages.size, issue.pages.size)
}

// How alike the dates of two parts are, if they bear the same number.
fn likeness(fragment: Issue, host: Issue) -> Likeness {
  if fragment.label is none or fragment.label != host.label { return :unlike }
  host.day.map(day => typos.of_dates(fragment.date, day)) else :unlike
}
