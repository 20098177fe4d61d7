// Missing pages where the page numbers run on from one issue to the next, as in many weeklies.
part of pages

// Page numbers that are still lower this many issues to each side have fallen for good.
const lasting_fall = 3

// Every page that's named here is taken out of a ledger, which has no page that was scanned.
data Run {
  calendar: read Calendar,
  entries: [Entry],
  steps: [Step],
  inserted: read Inserts,
  runs_on: List<Bool>,         // for each entry
  ledgers: List<Ledger> = [],  // one for each stretch in which a page number means one page
  ledger_of: List<Int> = [],   // for each entry
}

// How an issue's first page is tied to the last page of the issue before.
type Seam =
  | joined   // no issue can lie between them, so each vouches for the other's end
  | restart  // the page numbers start again, and no issue is lost
  | gap      // the page numbers go on, but the pages between may be another issue's
  | apart    // they say nothing of each other, or the listing ends here

// Whether page numbers around each entry run on from one issue to the next.
fn where_pages_run_on(entries: [Entry], steps: [Step]) -> List<Bool> {
  shown = List.filled_by(
    steps.size,
    at => paging_shown(entries[at].issue.pages, steps[at], entries[at + 1].issue.pages),
  )
  List.filled_by(entries.size, at => {
    near = shown[max(at - 1 - peers_each_side, 0)..min(at + peers_each_side, shown.size)]
    near.count(it => it == :running) > near.count(it => it == :own)
  })
}

// How the paper seems to be paged, going by two neighbors' pages.
fn paging_shown(before: [Page], step: Step, after: [Page]) -> Paging? {
  if after[0] > last_page(before) { return :running }
  if begins_far_in(before) and (begins_far_in(after) or last_page(after) < before[0]) {
    return :running
  }

  // A volume begins at page 1 either way, so at a turn it takes a later issue that does too.
  if step.turn is not none and (step.lost == 0 or after[0] > 2) { none } else { :own }
}

// Whether two issues of this length would fit before it.
fn begins_far_in(pages: [Page]) -> Bool { pages[0] > 2 * page_span(pages) }

fn Run.new(placed: Placed, steps: [Step], supplements: [Supplement], inserted: Inserts) -> Run {
  Placed { calendar, entries, .. } = placed
  var run = Run { calendar, entries, steps, inserted, runs_on: where_pages_run_on(entries, steps) }
  var scanned = List<List<Page>>()
  for at, entry in entries {
    if run.opens_ledger(at) { scanned.push([]) }
    scanned[scanned.size - 1].extend(inserted.held_by(entry) + inserted.misdated_with(entry))
    run.ledger_of.push(scanned.size - 1)
  }

  for it in supplements {
    for at in run.homes_of_supplement(it) { scanned[run.ledger_of[at]].extend(it.pages) }
  }

  for issue in placed.unplaced {
    for at in run.homes_of_issue(issue) { scanned[run.ledger_of[at]].extend(issue.pages) }
  }

  run.ledgers = scanned.map(pages => Ledger(pages))
  run
}

fn Run.opens_ledger(self, at: Int) -> Bool {
  if at == 0 or @starts_again(at) { return true }
  if @first_page(at) > last_page(@entries[at - 1].issue.pages) { return false }
  (earlier, later) = (max(at - lasting_fall, 0), min(at + lasting_fall, @entries.size) - 1)
  @first_page(later) < @first_page(earlier) or not @runs_on[at]
}

// Whether the page numbers start again with an entry. A fall that leaves them far above page 1 is
// more likely a slip or a typo, and then the pages below were scanned with the earlier issues.
fn Run.starts_again(self, at: Int) -> Bool {
  step = @steps.get(at - 1) else return false
  (before, after) = (@entries[at - 1].issue.pages[..], @entries[at].issue.pages[..])
  skipped = after[0] - 1
  if step.turn is not none {
    return skipped < last_page(before) and (step.lost > 0 or 2 * skipped <= last_page(before))
  }

  if last_page(after) >= before[0] { return false }
  length = max(page_span(before), peers.of(@entries, at, :running).usual() else 0)
  skipped <= (step.lost + 1) * length and (step.lost > 0 or 2 * after[0] <= before[0])
}

fn Run.first_page(self, at: Int) -> Page { @entries[at].issue.pages[0] }

// The latest entry that had appeared by a day, or else the first.
fn Run.entry_on(self, day: Day) -> Int { max(slots.around(@entries, day).at - 1, 0) }

// The entry whose page numbers an issue that fits nowhere shares: by its label, or else its date.
fn Run.homes_of_issue(self, issue: Issue) -> List<Int> {
  twin = @entries.find_where(entry => entry.mark.label == issue.label)
  volume = issue.label?.volume
  in_volume = @entries.find_where(entry => volume is not none and entry.mark.label.volume == volume)
  [twin else in_volume else issue.day.map(day => @entry_on(day))].filter_map(at => at)
}

// An entry from each run of page numbers that a supplement may be paged in.
fn Run.homes_of_supplement(self, supplement: Supplement) -> List<Int> {
  if not is_inserted(supplement) { return [] }
  if supplement.day is some(day) { return [@entry_on(day)] }
  var homes = inserts.near_undated(supplement, @entries).filter(at => @runs_on[at])
  homes.dedup_by(at => @ledger_of[at])
  homes
}

// The pages from `first` to `last`, around an entry, that were neither scanned nor named before.
fn Run.report(edit self, at: Int, first: Int, last: Int) -> List<Span> {
  @ledgers[@ledger_of[at]].report(first, last)
}

// The holes among some pages, which share the page numbers of one of the entries `homes`.
fn Run.holes(edit self, homes: [Int], pages: [Page]) -> List<Span> {
  missing = holes_in(pages)
  if missing.is_empty() or not homes.any(at => @runs_on[at]) { return missing }

  // If they could be in several runs, their holes are left to the issues on each side.
  [at] = homes else return []
  @report(at, missing[0].first, last_page(pages))
}

fn Run.held(self, at: Int) -> List<Page> { @inserted.held_by(@entries[at]).sorted() }

// The seam between entry `at` and the one before.
fn Run.seam(self, at: Int) -> Seam {
  step = @steps.get(at - 1) else return :apart
  (before, after) = (@entries[at - 1], @entries[at])
  if step.lost == 0 and @starts_again(at) { return :restart }
  if @opens_ledger(at) or last_page(after.issue.pages) < before.issue.pages[0] { return :apart }
  if last_page(@held(at - 1)) + 1 >= @held(at)[0] { return :joined }
  if step.lost > 0 { return :gap }

  is_end_of_volume = step.turn == :restart and step.slip is none
  has_room = @calendar.room_between(before.mark.day, after.mark.day) > 0
  if step.is_conclusive or not (has_room or is_end_of_volume) { :joined } else { :gap }
}

fn Run.start(self, at: Int) -> Page { leaf_start(@held(at)[0]) }

fn Run.has_usual_length(self, at: Int) -> Bool {
  peers.of(@entries, at, :running).usual() == page_span(@entries[at].issue.pages)
}

// What an issue lacks among its pages, and before them if its front isn't open.
fn Run.lacks(edit self, at: Int) -> List<Lack> {
  (entry, pages, seam) = (@entries[at], @held(at), @seam(at))
  in_front = match seam {
    :joined => @between(at)
    :restart => {
      missing = @report(at, 1, entry.issue.pages[0] - 1)
      lack_of(entry, missing, :likely, ["page numbers start again with this issue"])
    }
    :gap | :apart => none
  }

  // An issue of the usual length can begin on the back of a lost issue's last leaf.
  is_whole = seam is :gap | :apart and @has_usual_length(at)
  missing = if is_whole { @report(at, pages[0], last_page(pages)) } else { @holes([at], pages) }
  [inside("{entry.mark.label}", entry.issue.line, pages, missing), in_front].filter_map(it => it)
}

// The pages that an issue with an open end is short of. `lacks` has the rest, by entry.
fn Run.shortfall(edit self, at: Int, lacks: [List<Lack>]) -> Lack? {
  (front, back) = (@seam(at), @seam(at + 1))
  if (front is :joined | :restart and back is :joined) or @has_usual_length(at) { return none }
  (entry, similar) = (@entries[at], peers.of(@entries, at, :running))
  (first, last) = (entry.issue.pages[0], last_page(entry.issue.pages))
  if back is :joined {
    usual = try similar.usual()
    end = last + count_named(lacks[at] + lacks[at + 1], last + 1, @start(at + 1) - 1)
    lowest = if front is :gap { last_page(@held(at - 1)) + 1 } else { 1 }
    missing = @report(at, max(end - usual + 1, lowest), first - 1)
    return lack_of(entry, missing, :possible, [similar.evidence(usual)])
  }

  ending = try similar.ending(first - count_named(lacks[at], 1, first - 1), last)
  highest = if back is :gap { min(ending.page, @start(at + 1) - 1) } else { ending.page }
  lack_of(entry, @report(at, last + 1, highest), ending.confidence, ending.reasons)
}

// The pages between an issue and the one before.
fn Run.between(edit self, at: Int) -> Lack? {
  previous_end = last_page(@held(at - 1))
  missing = @report(at, previous_end + 1, @start(at) - 1)
  if missing.is_empty() { return none }

  (previous, entry) = (@entries[at - 1], @entries[at])
  Lack {
    name: "{entry.mark.label} or the issue before",
    missing,
    confidence: :likely,
    evidence: [
      scanned(entry.issue.pages, entry.issue.line),
      "page numbers run on from issue to issue, and {previous} ends at page {previous_end}",
    ],
  }
}

// How many of the pages from `first` to `last` are named.
fn count_named(lacks: [Lack], first: Int, last: Int) -> Int {
  spans_in(lacks).sum(span => max(min(span.last, last) - max(span.first, first) + 1, 0))
}
