// Missing pages where the page numbers run on from one issue to the next, as in many weeklies.
part of pages

// Page numbers that are still lower this many issues to each side have fallen for good.
const lasting_fall = 3

// Every page that's named here is taken out of a ledger, which has no page that was scanned.
data Run {
  entries: [Entry],
  steps: [Step],
  inserted: read Map<Day, List<Page>>,
  ledgers: List<Ledger> = [],  // one for each stretch in which a page number means one page
  ledger_of: List<Int> = [],   // for each entry
}

// Whether page numbers around this entry run on from one issue to the next.
fn runs_on(entries: [Entry], at: Int) -> Bool {
  (from, to) = (max(at - peers_each_side, 1), min(at + peers_each_side + 1, entries.size))
  var count = 0
  for index in from..to {
    if entries[index].issue.pages[0] > last_page(entries[index - 1].issue.pages) { count += 1 }
  }

  2 * count > to - from
}

fn Run.new(placed: Placed, steps: [Step], inserted: Map<Day, List<Page>>) -> Run {
  var run = Run { entries: placed.entries, steps, inserted }, scanned = List<List<Page>>()
  for at, entry in placed.entries {
    if run.opens_ledger(at) { scanned.push([]) }
    scanned[scanned.size - 1].extend(held_pages(entry, inserted))
    run.ledger_of.push(scanned.size - 1)
  }

  for day, pages in inserted { scanned[run.ledger_of[run.entry_on(day)]].extend(pages) }
  for issue in placed.unplaced {
    at = run.home_of(issue) else continue
    scanned[run.ledger_of[at]].extend(issue.pages)
  }

  run.ledgers = scanned.map(pages => Ledger(pages))
  run
}

fn Run.opens_ledger(self, at: Int) -> Bool {
  if at == 0 or @starts_again(at) { return true }
  if @first_page(at) > last_page(@entries[at - 1].issue.pages) { return false }
  (earlier, later) = (max(at - lasting_fall, 0), min(at + lasting_fall, @entries.size) - 1)
  @first_page(later) < @first_page(earlier) or not runs_on(@entries, at)
}

// Whether the page numbers start again with an entry. A fall that leaves them far above page 1 is
// more likely a slip or a typo, and then the pages below were scanned with the earlier issues.
fn Run.starts_again(self, at: Int) -> Bool {
  step = @steps.get(at - 1) else return false
  (before, after) = (@entries[at - 1].issue.pages[..], @entries[at].issue.pages[..])
  skipped = after[0] - 1
  if step.turn is not none {
    return skipped < last_page(before) and (step.lost > 0 or 2 * skipped <= last_page(before))
  }

  last_page(after) < before[0]
    and skipped <= (step.lost + 1) * length(before)
    and (step.lost > 0 or 2 * after[0] <= before[0])
}

fn Run.first_page(self, at: Int) -> Page { @entries[at].issue.pages[0] }

fn length(pages: [Page]) -> Int { last_page(pages) - pages[0] + 1 }

// The latest entry that had appeared by a day, or else the first.
fn Run.entry_on(self, day: Day) -> Int { max(slots.around(@entries, day).at - 1, 0) }

// The entry whose page numbers an issue that fits nowhere shares: by its label, or else its date.
fn Run.home_of(self, issue: Issue) -> Int? {
  twin = @entries.find_where(entry => entry.mark.label == issue.label)
  volume = issue.label?.volume
  in_volume = @entries.find_where(entry => volume is not none and entry.mark.label.volume == volume)
  twin else in_volume else issue.day.map(day => @entry_on(day))
}

// The pages from `first` to `last`, around an entry, that were neither scanned nor named before.
fn Run.report(edit self, at: Int, first: Int, last: Int) -> List<Span> {
  @ledgers[@ledger_of[at]].report(first, last)
}

// The holes among some pages, which are those of the entry `home` or share its page numbers.
fn Run.holes(edit self, home: Int?, pages: [Page]) -> List<Span> {
  missing = holes_in(pages)
  at = home else return missing
  if missing.is_empty() or not runs_on(@entries, at) { return missing }
  @report(at, missing[0].first, last_page(pages))
}

fn Run.held(self, at: Int) -> List<Page> { held_pages(@entries[at], @inserted).sorted() }

fn Run.lacks(edit self, at: Int) -> List<Lack> {
  (entry, pages) = (@entries[at], @held(at))
  [
    inside("{entry.mark.label}", entry.issue.line, pages, @holes(at, pages)),
    @between(at),
  ].filter_map(lack => lack)
}

// The pages between an issue and the one before, which are only missing from these two if no issue
// is lost between them.
fn Run.between(edit self, at: Int) -> Lack? {
  step = try @steps.get(at - 1)
  if step.lost > 0 or not step.is_conclusive { return none }
  previous_end = last_page(@held(at - 1))
  missing = @report(at, previous_end + 1, leaf_start(@held(at)[0]) - 1)
  if missing.is_empty() { return none }

  (previous, entry) = (@entries[at - 1], @entries[at])
  Lack {
    name: "{entry.mark.label} or the issue before",
    missing,
    confidence: :likely,
    evidence: [
      scanned(entry.issue.pages, entry.issue.line),
      "page numbers run on from issue to issue, and {previous} ends at page {previous_end}",
    ],
  }
}
