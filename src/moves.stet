// Finds the issues that are listed under the wrong edition. It sees no supplement.
import ./days { show_day }
import ./finding { Finding }
import ./gaps
import ./label { Mark }
import ./listing { Issue, listed_under }
import ./placing { Placed }

// `from` and `to` are positions of series.
pub data Move {
  issue: Issue,
  mark: Mark,
  from: Int,
  to: Int,
  editions: List<Text>,  // those that list its pages
}

// Every move is decided from the series as they were listed, so none depends on another.
// `editions` has those of each series, and `listed` has every issue, before any were merged.
pub fn find(series: [Placed], editions: [List<Text>], listed: [Issue]) -> List<Move> {
  // Only an issue that fits nowhere moves, and never by a guess between two series.
  claim every move in result {
    0 <= move.from < series.size
      and series[move.from].unplaced.has(move.issue)
      and move.issue.mark() == move.mark
      and destination(move.mark, move.from, series) == move.to
  }

  var moves = List<Move>()
  for from, placed in series {
    for issue in placed.unplaced {
      mark = issue.mark() else continue
      to = destination(mark, from, series) else continue
      listed_by = editions_listing(issue, listed).filter(name => editions[from].has(name))
      moves.push(Move { issue, mark, from, to, editions: listed_by })
    }
  }

  moves
}

fn editions_listing(issue: Issue, listed: [Issue]) -> List<Text> {
  listed_under(issue.date, listed).filter(it => it.label == issue.label).map(it => it.edition)
}

fn destination(mark: Mark, from: Int, series: [Placed]) -> Int? {
  claim if result is some(to) {
    0 <= to < series.size
      and to != from
      and lacks(series[to], mark)
      and every at in 0..series.size {
        if at != from and at != to { not lacks(series[at], mark) }
      }
  }

  // It only stays if no other series lacks it, or if several do.
  claim every to in 0..series.size {
    if result is none and to != from and lacks(series[to], mark) {
      any at in 0..series.size { at != from and at != to and lacks(series[at], mark) }
    }
  }

  is_lacking = List.filled_by(series.size, at => at != from and lacks(series[at], mark))
  first = try is_lacking.find(true)
  if is_lacking.find_last_where(it => it) == first { first } else { none }
}

fn lacks(placed: Placed, mark: Mark) -> Bool {
  gaps.has_lost(placed.calendar, placed.entries, mark)
}

// The series that each moved issue goes to, by its line. Its fragments go with it.
pub fn by_line(moves: [Move]) -> Map<Int, Int> {
  var destinations = Map<Int, Int>()
  for move in moves {
    destinations[move.issue.line] = move.to
    for fragment in move.issue.fragments { destinations[fragment.line] = move.to }
  }

  destinations
}

pub fn Move.finding(self) -> Finding {
  Finding {
    kind: :doubtful_edition,
    date: @issue.date,
    confidence: :likely,
    summary: "{@mark.label} is listed under {@editions.join(" + ")}",
    evidence: [
      "it fits nowhere there, and fills a gap here on {show_day(@mark.day)} (line {@issue.line})",
    ],
  }
}
