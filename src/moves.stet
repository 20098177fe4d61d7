// Finds the issues that are listed under the wrong edition. It sees no supplement.
import ./days { show_day }
import ./finding { Finding }
import ./gaps
import ./label { Mark }
import ./listing { Issue }
import ./placing { Placed }

// `from` and `to` are positions of series.
pub data Move { issue: Issue, mark: Mark, from: Int, to: Int }

// Every move is decided from the series as they were listed, so none depends on another.
pub fn find(series: [Placed]) -> List<Move> {
  var moves = List<Move>()
  for from, placed in series {
    for issue in placed.unplaced {
      mark = issue.mark() else continue
      if destination(mark, from, series) is some(to) { moves.push(Move { issue, mark, from, to }) }
    }
  }

  moves
}

fn destination(mark: Mark, from: Int, series: [Placed]) -> Int? {
  var found: Int? = none
  for at, other in series {
    if at == from or not gaps.has_lost(other.calendar, other.entries, mark) { continue }
    if found is not none { return none }
    found = at
  }

  found
}

// The series that each moved issue goes to, by its line. Its fragments go with it.
pub fn by_line(moves: [Move]) -> Map<Int, Int> {
  var destinations = Map<Int, Int>()
  for move in moves {
    destinations[move.issue.line] = move.to
    for fragment in move.issue.fragments { destinations[fragment.line] = move.to }
  }

  destinations
}

pub fn Move.finding(self) -> Finding {
  Finding {
    kind: :doubtful_edition,
    date: @issue.date,
    confidence: :likely,
    summary: "{@mark.label} is listed under {@issue.edition}",
    evidence: [
      "it fits nowhere there, and fills a gap here on {show_day(@mark.day)} (line {@issue.line})",
    ],
  }
}
