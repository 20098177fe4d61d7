// Finds missing pages: holes in an issue's page numbers, and issues that stop short of their peers.
part running

import ./calendar { Calendar }
import ./days { Day }
import ./finding { Confidence, Finding }
import ./holes { Span }
import ./inserts { Inserts, is_inserted }
import ./ledger { Ledger, covers }
import ./listing { Issue, Supplement, last_page, page_span }
import ./peers { Paging, peers_each_side }
import ./placing { Placed }
import ./rows { Page }
import ./sequence { Entry }
import ./slots
import ./steps { Step }

// Pages that an issue or a supplement lacks, all for one reason.
data Lack { name: Text, missing: List<Span>, confidence: Confidence, evidence: List<Text> }

// `steps[i]` leads from entry i to the next.
pub fn find(placed: Placed, steps: [Step], supplements: [Supplement]) -> List<Finding> {
  claim every found in result { found.kind is :missing_pages and found.lost == 0 }

  inserted = Inserts(supplements)
  var run = Run(placed, steps, supplements, inserted), lacks = List<List<Lack>>()
  for at in 0..placed.entries.size {
    invariant lacks.size == at and run.are_sound(lacks)

    if run.runs_on[at] {
      lacks.push(run.lacks(at))
      continue
    }

    // These are taken out of the ledger too, since the page numbers may begin to run on from here.
    lacks.push(in_own_pagination(placed.entries, at, inserted))
    for span in spans_in(lacks[at]) { _ = run.report(at, span.first, span.last) }
  }

  // Open ends come second, because what's missing at an issue's other end counts toward its length.
  var findings = List<Finding>()
  for at, entry in placed.entries {
    invariant run.are_sound(lacks)

    var all = copy lacks[at]
    if run.runs_on[at] and run.shortfall(at, lacks) is some(lack) { all.push(lack) }
    for lack in all {
      findings.push(run.finding(lack, entry.issue.date, entry.issue.pages, [at]))
    }
  }

  for n in 0..run.loose.size {
    it = run.loose[n]
    lack = inside(it.name, it.line, it.pages, run.holes(it.homes, it.pages)) else continue
    findings.push(run.finding(lack, it.date, it.pages, it.homes))
  }

  findings
}

// `lacks` is by entry.
spec fn Run.are_sound(self, lacks: [List<Lack>]) -> Bool {
  lacks.size <= @entries.size and every at in 0..lacks.size {
    every lack in lacks[at] {
      avoids(lack.missing, @entries[at].issue.pages)
        and if @is_running(at) { @is_unscanned(at, lack.missing) }
    }
  }
}

spec fn avoids(missing: [Span], pages: [Page]) -> Bool {
  every page in pages { not covers(missing, page) }
}

// Every finding of missing pages is made here. It's about something that has the pages `own`, and
// shares the page numbers of the entries `homes`.
fn Run.finding(self, lack: Lack, date: Str, own: [Page], homes: [Int]) -> Finding {
  // A page that was scanned is never called missing.
  proved require avoids(lack.missing, own)
  proved require every at in homes {
    if @is_running(at) { @is_unscanned(at, lack.missing) }
  }

  Finding {
    kind: :missing_pages,
    date,
    confidence: lack.confidence,
    summary: "{lack.name} lacks {holes.name(lack.missing)}",
    evidence: lack.evidence,
  }
}

// A leaf's front is odd, so even pages that come first have lost the one before them.
fn leaf_start(page: Page) -> Page {
  if page % 2 == 0 { page - 1 } else { page }
}

fn holes_in(pages: [Page]) -> List<Span> {
  holes.find(pages, leaf_start(pages[0]), last_page(pages))
}

// Holes among the listed pages need no other evidence.
fn inside(name: Str, line: Int, pages: [Page], missing: [Span]) -> Lack? {
  if missing.is_empty() { return none }
  Lack { name, missing, confidence: :likely, evidence: [scanned(pages, line)] }
}

fn in_own_pagination(entries: [Entry], at: Int, inserted: Inserts) -> List<Lack> {
  claim every lack in result { avoids(lack.missing, entries[at].issue.pages) }

  entry = entries[at]
  name = "{entry.mark.label}"
  last = last_page(entry.issue.pages)
  similar = peers.of(entries, at, :own)
  var lacks = List<Lack>()

  missing = unheld(entry, inserted, 1, last)
  if not missing.is_empty() {
    var evidence: List<Text> = [scanned(entry.issue.pages, entry.issue.line)]
    is_suspect = similar.usual() is some(end) and last > 2 * end and entry.issue.pages.size <= end
    if is_suspect {
      evidence.push("similar issues are far shorter, so page {last} may be mistyped")
    }

    confidence: Confidence = if is_suspect { :possible } else { :likely }
    lacks.push(Lack { name, missing, confidence, evidence })
  }

  ending = similar.ending(1, last) else return lacks
  tail = unheld(entry, inserted, last + 1, ending.page)
  if lack_of(entry, tail, ending.confidence, ending.reasons) is some(lack) { lacks.push(lack) }
  lacks
}

// The pages from `first` to `last` that neither an issue nor any supplement of it holds.
fn unheld(entry: Entry, inserted: Inserts, first: Page, last: Page) -> List<Span> {
  claim avoids(result, entry.issue.pages)

  held = inserted.held_by(entry)

  // Comparing dates is slow, so that waits until something is missing.
  if holes.find(held, first, last).is_empty() { return [] }
  holes.find(held + inserted.astray_from(entry), first, last)
}

fn lack_of(entry: Entry, missing: [Span], confidence: Confidence, reasons: [Text]) -> Lack? {
  if missing.is_empty() { return none }
  var evidence: List<Text> = [scanned(entry.issue.pages, entry.issue.line)]
  evidence.extend(reasons)
  Lack { name: "{entry.mark.label}", missing, confidence, evidence }
}

fn scanned(pages: [Page], line: Int) -> Text {
  "the listing has {holes.name(holes.spans_of(pages))} (from line {line})"
}

fn spans_in(lacks: [Lack]) -> List<Span> { lacks.flat_map(lack => lack.missing) }
