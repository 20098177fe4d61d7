// Divides a listing into series, each with its own count, and checks each as if it stood alone.
import ./editions
import ./listing { Issue, Listing, Supplement, main_edition, merge_issues, merge_supplements }
import ./moves { Move }
import ./placing { Placed }
import ./survey { Survey }
import ./survivors { Holding }

pub data Series { name: Text, survey: Survey }

// All of a series that's decided before any supplement is looked at.
data Settled {
  editions: List<Text>,
  issues: List<Issue>,
  placed: Placed,
  arrivals: List<Move> = [],  // the issues that have moved here
}

// The series are in order of rank.
pub fn check(listing: Listing) -> List<Series> {
  if not listing.has_edition_column {
    return [Series { name: main_edition, survey: survey.of(listing) }]
  }

  settled = settle(listing.issues)
  supplements = share_out(listing.supplements, settled)
  holdings = settled.map(it => Holding(it.name(), it.placed))
  List.filled_by(settled.size, at => {
    alone = survey.of_placed(settled[at].placed, merge_supplements(supplements[at]))
    var findings = alone.findings.map(found => survivors.noted(found, holdings, at))
    findings.append(settled[at].arrivals.map(move => move.finding()))
    findings.sort_by(found => (Int(found.kind), found.date[..]))
    Series { name: settled[at].name(), survey: Survey { ..alone, findings } }
  })
}

fn settle(listed: [Issue]) -> List<Settled> {
  var settled = editions.join(listed).map(names => {
    Settled(names, listed.filter(issue => names.has(issue.edition)))
  })

  all_moves = moves.find(settled.map(it => it.placed))
  issues = after_moves(settled, all_moves)
  for at in 0..settled.size {
    if not all_moves.any(move => move.from == at or move.to == at) { continue }
    arrivals = all_moves.filter(move => move.to == at)
    settled[at] = Settled { ..Settled(settled[at].editions, issues[at]), arrivals }
  }

  settled
}

// The issues of each series.
fn after_moves(settled: [Settled], all_moves: [Move]) -> List<List<Issue>> {
  destinations = moves.by_line(all_moves)
  var shares = List.filled(settled.size, List<Issue>())
  for from, series in settled {
    for issue in series.issues { shares[destinations.get(issue.line) else from].push(issue) }
  }

  shares
}

fn Settled.new(editions: [Text], listed: [Issue]) -> Settled {
  issues = merge_issues(listed)
  Settled { editions, issues, placed: survey.place(issues) }
}

fn Settled.name(self) -> Text { @editions.join(" + ") }

// The supplements of each series.
fn share_out(supplements: [Supplement], settled: [Settled]) -> List<List<Supplement>> {
  var shares = List.filled(settled.size, List<Supplement>())
  for supplement in supplements { shares[home_of(supplement, settled)].push(supplement) }
  shares
}

fn home_of(supplement: Supplement, settled: [Settled]) -> Int {
  settled.find_where(it => it.editions.has(supplement.edition))
    else settled.find_where(it => it.lists_issue_under(supplement.date))
    else 0
}

fn Settled.lists_issue_under(self, date: Str) -> Bool {
  @issues.get(@issues.partition_point(issue => issue.date < date))?.date == date
}
