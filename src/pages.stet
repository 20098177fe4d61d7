// Finds missing pages: holes in an issue's page numbers, and issues that stop short of their peers.
part running

import ./days { Day, weekday }
import ./finding { Confidence, Finding }
import ./holes { Span }
import ./ledger { Ledger }
import ./listing { Issue, Page, Supplement }
import ./placing { Placed }
import ./sequence { Entry }
import ./slots
import ./steps { Step }

// An issue is compared with this many on each side, from among the nearest `peer_reach`.
const peers_each_side = 4
const peer_reach = 35
const fewest_peers = 3

// Pages that an issue or a supplement lacks, all for one reason.
data Lack { name: Text, missing: List<Span>, confidence: Confidence, evidence: List<Text> }

// `steps[i]` leads from entry i to the next.
pub fn find(placed: Placed, steps: [Step], supplements: [Supplement]) -> List<Finding> {
  inserted = inserted_pages(supplements)
  var run = Run(placed, steps, inserted), findings = List<Finding>()
  for at, entry in placed.entries {
    if runs_on(placed.entries, at) {
      findings.append(run.lacks(at).map(lack => lack.finding(entry.issue.date)))
      continue
    }

    for lack in in_own_pagination(placed.entries, at, inserted) {
      // The page numbers may begin to run on from here.
      for span in lack.missing { _ = run.report(at, span.first, span.last) }
      findings.push(lack.finding(entry.issue.date))
    }
  }

  for issue in placed.unplaced {
    missing = run.holes(run.home_of(issue), issue.pages)
    lack = inside(issue.name(), issue.line, issue.pages, missing) else continue
    findings.push(lack.finding(issue.date))
  }

  for it in supplements {
    home = if is_inserted(it) { it.day.map(day => run.entry_on(day)) } else { none }
    lack = inside(it.title(), it.line, it.pages, run.holes(home, it.pages)) else continue
    findings.push(lack.finding(it.date))
  }

  findings
}

// A supplement that doesn't start at its own first leaf is paged as a part of that day's issue.
fn is_inserted(supplement: Supplement) -> Bool { supplement.pages[0] > 2 }

fn inserted_pages(supplements: [Supplement]) -> Map<Day, List<Page>> {
  var by_day = Map<Day, List<Page>>()
  for supplement in supplements {
    day = supplement.day else continue
    if is_inserted(supplement) { by_day.get_or_insert(day, []).extend(supplement.pages) }
  }

  by_day
}

fn held_pages(entry: Entry, inserted: Map<Day, List<Page>>) -> List<Page> {
  entry.issue.pages + (inserted.get(entry.mark.day) else [])
}

fn last_page(pages: [Page]) -> Page { pages.max() else panic("an issue has a page") }

// A leaf's front is odd, so even pages that come first have lost the one before them.
fn leaf_start(page: Page) -> Page {
  if page % 2 == 0 { page - 1 } else { page }
}

fn holes_in(pages: [Page]) -> List<Span> {
  holes.find(pages, leaf_start(pages[0]), last_page(pages))
}

// Holes among the listed pages need no other evidence.
fn inside(name: Str, line: Int, pages: [Page], missing: [Span]) -> Lack? {
  if missing.is_empty() { return none }
  Lack { name, missing, confidence: :likely, evidence: [scanned(pages, line)] }
}

fn in_own_pagination(entries: [Entry], at: Int, inserted: Map<Day, List<Page>>) -> List<Lack> {
  entry = entries[at]
  name = "{entry.mark.label}"
  pages = held_pages(entry, inserted)
  last = last_page(entry.issue.pages)
  ends = peers(entries, at).map(peer => last_page(entries[peer].issue.pages))
  usual = ends.first_where(
    end => ends.size >= fewest_peers and 4 * ends.count(it => it == end) >= 3 * ends.size
  )
  var lacks = List<Lack>()

  missing = holes.find(pages, 1, last)
  if not missing.is_empty() {
    var evidence: List<Text> = [scanned(entry.issue.pages, entry.issue.line)]
    is_suspect = usual is some(end) and last > 2 * end and entry.issue.pages.size <= end
    if is_suspect {
      evidence.push("similar issues are far shorter, so page {last} may be mistyped")
    }

    confidence: Confidence = if is_suspect { :possible } else { :likely }
    lacks.push(Lack { name, missing, confidence, evidence })
  }

  // The back of the last leaf is expected too, unless blank backs seem not to have been scanned.
  lacks_back = last % 2 == 1 and 2 * ends.count(end => end % 2 == 0) > ends.size
  end = Page.of(max(usual else last, if lacks_back { last + 1 } else { last })) else return lacks
  if end == last { return lacks }
  tail = holes.find(pages, last + 1, end)
  if tail.is_empty() { return lacks }

  var evidence: List<Text> = [scanned(entry.issue.pages, entry.issue.line)]
  if usual == end {
    evidence.push(
      "{ends.count(it => it == end)} of the {ends.size} nearest similar issues end at page {end}"
    )
  }

  if lacks_back { evidence.push("it ends on the front of a leaf") }
  confidence: Confidence = if lacks_back and usual == end { :likely } else { :possible }
  lacks.push(Lack { name, missing: tail, confidence, evidence })
  lacks
}

// The positions of the nearest issues of the same weekday, since a Saturday's is often thicker. If
// there are too few of those, any weekday will do.
fn peers(entries: [Entry], at: Int) -> List<Int> {
  alike = nearest(entries, at, entry => weekday(entry.mark.day) == weekday(entries[at].mark.day))
  if alike.size >= fewest_peers { alike } else { nearest(entries, at, _ => true) }
}

fn nearest(entries: [Entry], at: Int, is_peer: fn(Entry) -> Bool) -> List<Int> {
  var found = List<Int>()
  for direction in [-1, 1] {
    limit = found.size + peers_each_side
    for distance in 1..=peer_reach {
      other = entries.get(at + direction * distance) else break
      if found.size < limit and is_peer(other) { found.push(at + direction * distance) }
    }
  }

  found
}

fn scanned(pages: [Page], line: Int) -> Text {
  "the listing has {holes.name(holes.spans_of(pages))} (from line {line})"
}

fn Lack.finding(self, date: Str) -> Finding {
  Finding {
    kind: :missing_pages,
    date,
    confidence: @confidence,
    summary: "{@name} lacks {holes.name(@missing)}",
    evidence: @evidence,
  }
}
