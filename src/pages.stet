// Finds missing pages: holes in an issue's page numbers, and issues that stop short of their peers.
import ./days { Day, weekday }
import ./finding { Confidence, Finding }
import ./holes { Span }
import ./listing { Page, Supplement }
import ./placing { Placed }
import ./sequence { Entry }
import ./steps { Step }

// An issue is compared with this many on each side, from among the nearest `peer_reach`.
const peers_each_side = 4
const peer_reach = 35
const fewest_peers = 3

// `steps[i]` leads from entry i to the next.
pub fn find(placed: Placed, steps: [Step], supplements: [Supplement]) -> List<Finding> {
  inserted = inserted_pages(supplements)
  var findings = List<Finding>()
  for at in 0..placed.entries.size {
    findings.append(
      if runs_on(placed.entries, at) {
        in_running_pagination(placed.entries, steps, at, inserted)
      } else {
        in_own_pagination(placed.entries, at, inserted)
      }
    )
  }

  for issue in placed.unplaced {
    findings.append(inside(issue.date, issue.name(), issue.line, issue.pages))
  }

  for it in supplements {
    findings.append(inside(it.date, it.title(), it.line, it.pages))
  }

  findings
}

// A supplement that doesn't start at its own first leaf is paged as a part of that day's issue.
fn inserted_pages(supplements: [Supplement]) -> Map<Day, List<Page>> {
  var by_day = Map<Day, List<Page>>()
  for supplement in supplements {
    day = supplement.day else continue
    if supplement.pages[0] > 2 { by_day.get_or_insert(day, []).extend(supplement.pages) }
  }

  by_day
}

fn held_pages(entry: Entry, inserted: Map<Day, List<Page>>) -> List<Page> {
  entry.issue.pages + (inserted.get(entry.mark.day) else [])
}

fn last_page(pages: [Page]) -> Page { pages.max() else panic("an issue has a page") }

// A leaf's front is odd, so even pages that come first have lost the one before them.
fn leaf_start(page: Page) -> Page {
  if page % 2 == 0 { page - 1 } else { page }
}

// Whether page numbers around this entry run on from one issue to the next, as in many weeklies.
fn runs_on(entries: [Entry], at: Int) -> Bool {
  (from, to) = (max(at - peers_each_side, 1), min(at + peers_each_side + 1, entries.size))
  var count = 0
  for index in from..to {
    if entries[index].issue.pages[0] > last_page(entries[index - 1].issue.pages) { count += 1 }
  }

  2 * count > to - from
}

// The holes in something that has no neighbors to be compared with.
fn inside(date: Str, name: Str, line: Int, pages: [Page]) -> List<Finding> {
  missing = holes.find(pages, leaf_start(pages[0]), last_page(pages))
  if missing.is_empty() { return [] }
  [finding(date, name, missing, :likely, [scanned(pages, line)])]
}

fn in_running_pagination(
  entries: [Entry],
  steps: [Step],
  at: Int,
  inserted: Map<Day, List<Page>>,
) -> List<Finding> {
  entry = entries[at]
  pages = held_pages(entry, inserted)
  var findings = inside(entry.issue.date, "{entry.mark.label}", entry.issue.line, pages.sorted())

  // Pages between two issues are only missing from these two if no issue is lost between them.
  step = steps.get(at - 1) else return findings
  if step.lost > 0 or not step.is_conclusive { return findings }
  previous_end = last_page(held_pages(entries[at - 1], inserted))
  start = leaf_start(pages.sorted()[0])
  if previous_end + 1 < start {
    missing = holes.find(pages, previous_end + 1, start - 1)
    findings.push(
      finding(entry.issue.date, "{entry.mark.label} or the issue before", missing, :likely, [
        scanned(entry.issue.pages, entry.issue.line),
        "page numbers run on from issue to issue, and {entries[at - 1]} ends at page {previous_end}",
      ])
    )
  }

  findings
}

fn in_own_pagination(entries: [Entry], at: Int, inserted: Map<Day, List<Page>>) -> List<Finding> {
  entry = entries[at]
  (date, name) = (entry.issue.date, "{entry.mark.label}")
  pages = held_pages(entry, inserted)
  last = last_page(entry.issue.pages)
  ends = peers(entries, at).map(peer => last_page(entries[peer].issue.pages))
  usual = ends.first_where(
    end => ends.size >= fewest_peers and 4 * ends.count(it => it == end) >= 3 * ends.size
  )
  var findings = List<Finding>()

  missing = holes.find(pages, 1, last)
  if not missing.is_empty() {
    var evidence: List<Text> = [scanned(entry.issue.pages, entry.issue.line)]
    is_suspect = usual is some(end) and last > 2 * end and entry.issue.pages.size <= end
    if is_suspect {
      evidence.push("similar issues are far shorter, so page {last} may be mistyped")
    }

    findings.push(
      finding(date, name, missing, if is_suspect { :possible } else { :likely }, evidence)
    )
  }

  // The back of the last leaf is expected too, unless blank backs seem not to have been scanned.
  lacks_back = last % 2 == 1 and 2 * ends.count(end => end % 2 == 0) > ends.size
  end = Page.of(max(usual else last, if lacks_back { last + 1 } else { last })) else return findings
  if end == last { return findings }
  tail = holes.find(pages, last + 1, end)
  if tail.is_empty() { return findings }

  var evidence: List<Text> = [scanned(entry.issue.pages, entry.issue.line)]
  if usual == end {
    evidence.push(
      "{ends.count(it => it == end)} of the {ends.size} nearest similar issues end at page {end}"
    )
  }

  if lacks_back { evidence.push("it ends on the front of a leaf") }
  findings.push(
    finding(
      date,
      name,
      tail,
      if lacks_back and usual == end { :likely } else { :possible },
      evidence,
    )
  )
  findings
}

// The positions of the nearest issues of the same weekday, since a Saturday's is often thicker. If
// there are too few of those, any weekday will do.
fn peers(entries: [Entry], at: Int) -> List<Int> {
  alike = nearest(entries, at, entry => weekday(entry.mark.day) == weekday(entries[at].mark.day))
  if alike.size >= fewest_peers { alike } else { nearest(entries, at, _ => true) }
}

fn nearest(entries: [Entry], at: Int, is_peer: fn(Entry) -> Bool) -> List<Int> {
  var found = List<Int>()
  for direction in [-1, 1] {
    limit = found.size + peers_each_side
    for distance in 1..=peer_reach {
      other = entries.get(at + direction * distance) else break
      if found.size < limit and is_peer(other) { found.push(at + direction * distance) }
    }
  }

  found
}

fn scanned(pages: [Page], line: Int) -> Text {
  "the listing has {holes.name(holes.spans_of(pages))} (from line {line})"
}

fn finding(
  date: Str,
  name: Str,
  missing: [Span],
  confidence: Confidence,
  evidence: [Text],
) -> Finding {
  Finding {
    kind: :missing_pages,
    date,
    confidence,
    summary: "{name} lacks {holes.name(missing)}",
    evidence,
  }
}
