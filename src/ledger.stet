// The pages that could still be reported missing, in one run of page numbers.
import ./holes { Span }
import ./label { max_number }
import ./rows { Page }

pub type Ledger { unaccounted: List<Span> }
  claim every span in @unaccounted { span.first <= span.last }
  claim holes.are_in_order(@unaccounted)

pub spec fn covers(spans: [Span], page: Int) -> Bool {
  any span in spans { span.first <= page <= span.last }
}

pub spec fn Ledger.has(self, page: Int) -> Bool { covers(@unaccounted, page) }

pub fn Ledger.new(scanned: [Page]) -> Ledger {
  claim every page: Int {
    result.has(page) == (1 <= page <= max_number and not scanned.has(page))
  }

  Ledger { unaccounted: holes.find(scanned, 1, max_number) }
}

// Takes out the pages from `first` to `last`, so that none of them is reported again.
pub fn Ledger.report(edit self, first: Int, last: Int) -> List<Span> {
  claim every page: Int {
    covers(result, page) == ((old self).has(page) and first <= page <= last)
  }

  claim every page: Int {
    @has(page) == ((old self).has(page) and not (first <= page <= last))
  }

  if first > last { return [] }

  // A paper that never starts its page numbers again has one long ledger, so this doesn't scan it.
  from = @unaccounted.partition_point(span => span.last < first)
  to = @unaccounted.partition_point(span => span.first <= last)
  if from >= to { return [] }

  var missing = copy @unaccounted[from..to]
  (lowest, highest) = (missing[0].first, missing[to - from - 1].last)
  missing[0].first = max(lowest, first)
  missing[to - from - 1].last = min(highest, last)

  var rest = List<Span>()
  if lowest < first { rest.push(Span { first: lowest, last: first - 1 }) }
  if highest > last { rest.push(Span { first: last + 1, last: highest }) }
  @unaccounted.replace_range(from, to, rest)
  missing
}

test "a page is reported once, unless it was scanned" {
  var ledger = Ledger([3, 10])
  expect holes.name(ledger.report(5, 7)) == "pages 5-7"
  expect holes.name(ledger.report(-2, 12)) == "pages 1-2, 4, 8-9, 11-12"
  expect ledger.report(1, 12) == []
}
