// The page numbers that a list leaves out.
import ./rows { Page }

// A run of consecutive pages.
pub data Span { first: Int, last: Int }

Span is Shown {
  fn text(self) -> Text {
    if @first == @last { "{@first}" } else { "{@first}-{@last}" }
  }
}

// `pages` are in order.
pub fn spans_of(pages: [Page]) -> List<Span> {
  var spans = List<Span>()
  for page in pages {
    if edit spans.last() is some(span) and span.last + 1 >= page {
      span.last = page
    } else {
      spans.push(Span { first: page, last: page })
    }
  }

  spans
}

pub fn name(spans: [Span]) -> Text {
  is_one = spans is [span] and span.first == span.last
  "{if is_one { "page" } else { "pages" }} {spans.map(span => "{span}").join(", ")}"
}

pub spec fn are_in_order(spans: [Span]) -> Bool {
  every j in 0..spans.size {
    every i in 0..j { spans[i].last < spans[j].first }
  }
}

// The runs of pages from `from` to `to` that aren't in `pages`.
pub fn find(pages: [Page], from: Page, to: Page) -> List<Span> {
  // A page that was scanned is never called missing.
  claim every hole in result {
    from <= hole.first <= hole.last <= to
      and every page in pages { page < hole.first or hole.last < page }
  }

  // Every other page in the range is.
  claim every page: Page {
    if from <= page <= to and not pages.has(page) {
      any hole in result { hole.first <= page <= hole.last }
    }
  }

  claim are_in_order(result)

  var holes = List<Span>(), next: Int = from
  sorted = pages.sorted()
  for at, page in sorted {
    invariant from <= next and every done in sorted[..at] { done < next }

    if page > to { break }
    if page > next { holes.push(Span { first: next, last: page - 1 }) }
    next = max(next, page + 1)
  }

  if next <= to { holes.push(Span { first: next, last: to }) }
  holes
}

expect find([6, 2, 3, 3, 12], 1, 8).map(hole => "{hole}") == ["1", "4-5", "7-8"]
expect find([1, 2], 1, 2) == []
