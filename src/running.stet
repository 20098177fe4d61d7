// Missing pages where the page numbers run on from one issue to the next, as in many weeklies.
part of pages

// Page numbers that are still lower this many issues to each side have fallen for good.
const lasting_fall = 3

// A supplement, or an issue that fits nowhere. It shares the page numbers of the entries `homes`.
data Loose { name: Text, date: Text, line: Int, pages: List<Page>, homes: List<Int> }

// Every page that's named here is taken out of a ledger.
type Run {
  calendar: read Calendar,
  entries: [Entry],
  steps: [Step],
  inserted: read Inserts,
  runs_on: List<Bool>,        // for each entry
  ledger_of: List<Int> = [],  // for each entry
  loose: List<Loose> = [],
  ledgers: List<Ledger> = [],  // one for each stretch in which a page number means one page
}
  // A ledger has no page that was scanned in its stretch.
  claim every book in 0..@ledgers.size {
    every page: Int {
      if @ledgers[book].has(page) { not holds(@entries, @loose, @ledger_of, book, page) }
    }
  }

spec fn holds(entries: [Entry], loose: [Loose], ledger_of: [Int], book: Int, page: Int) -> Bool {
  (any at in 0..entries.size {
    ledger_of.get(at) == book and any it in entries[at].issue.pages { it == page }
  })
    or any other in loose {
      (any at in other.homes { ledger_of.get(at) == book }) and any it in other.pages { it == page }
    }
}

spec fn Run.is_running(self, at: Int) -> Bool { @runs_on.get(at) == true }

// Whether nothing that shares an entry's page numbers holds any of these pages.
spec fn Run.is_unscanned(self, at: Int, missing: [Span]) -> Bool {
  every page: Int {
    if covers(missing, page) {
      @ledger_of.get(at) is some(book) and not holds(@entries, @loose, @ledger_of, book, page)
    }
  }
}

// How an issue's first page is tied to the last page of the issue before.
type Seam =
  | joined   // no issue can lie between them, so each vouches for the other's end
  | restart  // the page numbers start again, and no issue is lost
  | gap      // the page numbers go on, but the pages between may be another issue's
  | apart    // they say nothing of each other, or the listing ends here

// Whether page numbers around each entry run on from one issue to the next.
fn where_pages_run_on(entries: [Entry], steps: [Step]) -> List<Bool> {
  shown = List.filled_by(
    steps.size,
    at => paging_shown(entries[at].issue.pages, steps[at], entries[at + 1].issue.pages),
  )
  List.filled_by(entries.size, at => {
    near = shown[max(at - 1 - peers_each_side, 0)..min(at + peers_each_side, shown.size)]
    near.count(it => it == :running) > near.count(it => it == :own)
      or (goes_straight_on(entries, at)
        and (goes_straight_on(entries, at - 1) or goes_straight_on(entries, at + 1)))
  })
}

// Whether an entry begins on the page after the last of the one before.
fn goes_straight_on(entries: [Entry], at: Int) -> Bool {
  0 < at < entries.size and entries[at].issue.pages[0] == last_page(entries[at - 1].issue.pages) + 1
}

// How the paper seems to be paged, going by two neighbors' pages.
fn paging_shown(before: [Page], step: Step, after: [Page]) -> Paging? {
  if after[0] > last_page(before) { return :running }
  if begins_far_in(before) and (begins_far_in(after) or last_page(after) < before[0]) {
    return :running
  }

  // A volume begins at page 1 either way, so at a turn it takes a later issue that does too.
  if step.turn is not none and (step.lost == 0 or after[0] > 2) { none } else { :own }
}

// Whether two issues of this length would fit before it.
fn begins_far_in(pages: [Page]) -> Bool { pages[0] > 2 * page_span(pages) }

fn Run.new(placed: Placed, steps: [Step], supplements: [Supplement], inserted: Inserts) -> Run {
  claim result.entries == placed.entries and result.ledger_of.size == placed.entries.size

  // Neighbors whose page numbers rise are in one stretch.
  claim every at in 1..placed.entries.size {
    if rise(placed.entries[at - 1].issue.pages, placed.entries[at].issue.pages) {
      result.ledger_of[at] == result.ledger_of[at - 1]
    }
  }

  // No inserted supplement is left out, whether or not it has a date.
  claim every it in supplements {
    any other in result.loose {
      other.pages == it.pages and result.are_homes_of(it, other.homes)
    }
  }

  claim every it in placed.unplaced {
    any other in result.loose { other.pages == it.pages }
  }

  claim every it in result.loose {
    every at in it.homes { 0 <= at < placed.entries.size }
  }

  Placed { calendar, entries, .. } = placed
  var run = Run { calendar, entries, steps, inserted, runs_on: where_pages_run_on(entries, steps) }
  run.ledger_of = run.stretches()
  unplaced = placed.unplaced.map(it => Loose {
    name: it.name(),
    date: it.date,
    line: it.line,
    pages: it.pages,
    homes: run.homes_of_issue(it),
  })

  run.loose = unplaced + supplements.map(it => Loose {
    name: it.title(),
    date: it.date,
    line: it.line,
    pages: it.pages,
    homes: run.homes_of_supplement(it),
  })

  run.ledgers = run.scanned_pages().map(pages => Ledger(pages))
  run
}

spec fn rise(before: [Page], after: [Page]) -> Bool {
  every early in before {
    every late in after { early < late }
  }
}

// The position of each entry's ledger.
fn Run.stretches(self) -> List<Int> {
  claim result.size == @entries.size
  claim every at in 1..@entries.size {
    if rise(@entries[at - 1].issue.pages, @entries[at].issue.pages) { result[at] == result[at - 1] }
  }

  var ledger_of = List<Int>(), book = -1
  for at in 0..@entries.size {
    if @opens_ledger(at) { book += 1 }
    ledger_of.push(book)
  }

  ledger_of
}

// By ledger.
fn Run.scanned_pages(self) -> List<List<Page>> {
  claim every book in 0..result.size {
    every page: Page {
      if holds(@entries, @loose, @ledger_of, book, page) { result[book].has(page) }
    }
  }

  var scanned = List.filled(@ledger_of[@entries.size - 1] + 1, List<Page>())
  for at, entry in @entries {
    invariant every done in 0..at { is_in(scanned, @ledger_of, done, @entries[done].issue.pages) }

    scanned[@ledger_of[at]].extend(@inserted.held_by(entry) + @inserted.misdated_with(entry))
  }

  for n, it in @loose {
    invariant every done in @loose[..n] {
      every home in done.homes { is_in(scanned, @ledger_of, home, done.pages) }
    }

    for at in it.homes { scanned[@ledger_of[at]].extend(it.pages) }
  }

  scanned
}

spec fn is_in(scanned: [List<Page>], ledger_of: [Int], at: Int, pages: [Page]) -> Bool {
  0 <= at < ledger_of.size
    and 0 <= ledger_of[at] < scanned.size
    and every page in pages { scanned[ledger_of[at]].has(page) }
}

fn Run.opens_ledger(self, at: Int) -> Bool {
  claim if at > 0 and rise(@entries[at - 1].issue.pages, @entries[at].issue.pages) { not result }

  if at == 0 or @starts_again(at) { return true }
  if @first_page(at) > last_page(@entries[at - 1].issue.pages) { return false }
  (earlier, later) = (max(at - lasting_fall, 0), min(at + lasting_fall, @entries.size) - 1)
  @first_page(later) < @first_page(earlier) or not @runs_on[at]
}

// Whether the page numbers start again with an entry. A fall that leaves them far above page 1 is
// more likely a slip or a typo, and then the pages below were scanned with the earlier issues.
fn Run.starts_again(self, at: Int) -> Bool {
  step = @steps.get(at - 1) else return false
  (before, after) = (@entries[at - 1].issue.pages[..], @entries[at].issue.pages[..])
  skipped = after[0] - 1
  if step.turn is not none {
    return skipped < last_page(before) and (step.skips_issues() or 2 * skipped <= last_page(before))
  }

  if last_page(after) >= before[0] { return false }
  length = max(page_span(before), peers.of(@entries, at, :running).usual() else 0)
  skipped <= (step.lost + 1) * length and (step.lost > 0 or 2 * after[0] <= before[0])
}

fn Run.first_page(self, at: Int) -> Page { @entries[at].issue.pages[0] }

// The latest entry that had appeared by a day, or else the first.
fn Run.entry_on(self, day: Day) -> Int { max(slots.around(@entries, day).at - 1, 0) }

// The entry whose page numbers an issue that fits nowhere shares: by its label, or else its date.
fn Run.homes_of_issue(self, issue: Issue) -> List<Int> {
  twin = @entries.find_where(entry => entry.mark.label == issue.label)
  volume = issue.label?.volume
  in_volume = @entries.find_where(entry => volume is not none and entry.mark.label.volume == volume)
  [twin else in_volume else issue.day.map(day => @entry_on(day))].filter_map(at => at)
}

// An inserted supplement is in the stretch of its day. With no day, it's in each that has its
// volume.
spec fn Run.are_homes_of(self, supplement: Supplement, homes: [Int]) -> Bool {
  if supplement.pages.is_empty() or supplement.pages[0] <= 2 { return true }
  if supplement.day is some(day) {
    [at] = homes else return false
    if at == 0 and @entries.first() is some(first) and day < first.mark.day { return true }
    return 0 <= at < @entries.size
      and @entries[at].mark.day <= day
      and (at == @entries.size - 1 or day < @entries[at + 1].mark.day)
  }

  every at in 0..@entries.size {
    if @is_running(at) and inserts.has_volume_of(supplement, @entries[at]) {
      any home in homes { @ledger_of.get(home) == @ledger_of.get(at) }
    }
  }
}

// An entry from each run of page numbers that a supplement may be paged in.
fn Run.homes_of_supplement(self, supplement: Supplement) -> List<Int> {
  require not @entries.is_empty()
  claim @are_homes_of(supplement, result)
  claim every at in result { 0 <= at < @entries.size }

  if not is_inserted(supplement) { return [] }
  if supplement.day is some(day) { return [@entry_on(day)] }
  var homes = List<Int>()
  near = inserts.near_undated(supplement, @entries)
  for at in near {
    if @runs_on[at] and homes.last().map(home => @ledger_of[home]) != @ledger_of[at] {
      homes.push(at)
    }
  }

  homes
}

// The pages from `first` to `last`, around an entry, that were neither scanned nor named before.
fn Run.report(edit self, at: Int, first: Int, last: Int) -> List<Span> {
  claim @is_unscanned(at, result)

  @ledgers[@ledger_of[at]].report(first, last)
}

// The holes among some pages, which share the page numbers of one of the entries `homes`.
fn Run.holes(edit self, homes: [Int], pages: [Page]) -> List<Span> {
  claim every at in homes {
    if @is_running(at) { @is_unscanned(at, result) }
  }

  claim avoids(result, pages) or (homes is [at] and @is_unscanned(at, result))

  missing = holes_in(pages)
  if missing.is_empty() or not homes.any(at => @runs_on[at]) { return missing }

  // If they could be in several runs, their holes are left to the issues on each side.
  [at] = homes else return []
  @report(at, missing[0].first, last_page(pages))
}

fn Run.held(self, at: Int) -> List<Page> { @inserted.held_by(@entries[at]).sorted() }

// The seam between entry `at` and the one before.
fn Run.seam(self, at: Int) -> Seam {
  step = @steps.get(at - 1) else return :apart
  (before, after) = (@entries[at - 1], @entries[at])
  if not step.skips_issues() and @starts_again(at) { return :restart }
  if @opens_ledger(at) or last_page(after.issue.pages) < before.issue.pages[0] { return :apart }
  if last_page(@held(at - 1)) + 1 >= @held(at)[0] { return :joined }
  if step.lost > 0 { return :gap }

  is_end_of_volume = step.turn == :restart and step.slip is none
  has_room = @calendar.room_between(before.mark.day, after.mark.day) > 0
  if step.is_conclusive or not (has_room or is_end_of_volume) { :joined } else { :gap }
}

fn Run.start(self, at: Int) -> Page { leaf_start(@held(at)[0]) }

fn Run.has_usual_length(self, at: Int) -> Bool {
  peers.of(@entries, at, :running).usual() == page_span(@entries[at].issue.pages)
}

// What an issue lacks among its pages, and before them if its front isn't open.
fn Run.lacks(edit self, at: Int) -> List<Lack> {
  proved require @is_running(at)
  claim every lack in result { @is_unscanned(at, lack.missing) }

  (entry, pages, seam) = (@entries[at], @held(at), @seam(at))
  in_front = match seam {
    :joined => @between(at)
    :restart => {
      missing = @report(at, 1, entry.issue.pages[0] - 1)
      lack_of(entry, missing, :likely, ["page numbers start again with this issue"])
    }
    :gap | :apart => none
  }

  // An issue of the usual length can begin on the back of a lost issue's last leaf.
  is_whole = seam is :gap | :apart and @has_usual_length(at)
  missing = if is_whole { @report(at, pages[0], last_page(pages)) } else { @holes([at], pages) }
  [inside("{entry.mark.label}", entry.issue.line, pages, missing), in_front].filter_map(it => it)
}

// The pages that an issue with an open end is short of. `lacks` has the rest, by entry.
fn Run.shortfall(edit self, at: Int, lacks: [List<Lack>]) -> Lack? {
  claim if result is some(lack) { @is_unscanned(at, lack.missing) }

  (front, back) = (@seam(at), @seam(at + 1))
  if (front is :joined | :restart and back is :joined) or @has_usual_length(at) { return none }
  (entry, similar) = (@entries[at], peers.of(@entries, at, :running))
  (first, last) = (entry.issue.pages[0], last_page(entry.issue.pages))
  if back is :joined {
    usual = try similar.usual()
    end = last + count_named(lacks[at] + lacks[at + 1], last + 1, @start(at + 1) - 1)
    lowest = if front is :gap { last_page(@held(at - 1)) + 1 } else { 1 }
    missing = @report(at, max(end - usual + 1, lowest), first - 1)
    return lack_of(entry, missing, :possible, [similar.evidence(usual)])
  }

  ending = try similar.ending(first - count_named(lacks[at], 1, first - 1), last)
  highest = if back is :gap { min(ending.page, @start(at + 1) - 1) } else { ending.page }
  lack_of(entry, @report(at, last + 1, highest), ending.confidence, ending.reasons)
}

// The pages between an issue and the one before.
fn Run.between(edit self, at: Int) -> Lack? {
  claim if result is some(lack) { @is_unscanned(at, lack.missing) }

  previous_end = last_page(@held(at - 1))
  missing = @report(at, previous_end + 1, @start(at) - 1)
  if missing.is_empty() { return none }

  (previous, entry) = (@entries[at - 1], @entries[at])
  Lack {
    name: "{entry.mark.label} or the issue before",
    missing,
    confidence: :likely,
    evidence: [
      scanned(entry.issue.pages, entry.issue.line),
      "page numbers run on from issue to issue, and {previous} ends at page {previous_end}",
    ],
  }
}

// How many of the pages from `first` to `last` are named.
fn count_named(lacks: [Lack], first: Int, last: Int) -> Int {
  spans_in(lacks).sum(span => max(min(span.last, last) - max(span.first, first) + 1, 0))
}
