// Divides a listing into series, each with its own count, and checks each as if it stood alone.
import ./editions
import ./finding { total_lost }
import ./listing { Issue, Listing, Supplement, listed_under }
import ./merging
import ./moves { Move }
import ./placing { Placed }
import ./rows { main_edition }
import ./sundays
import ./survey { Survey }
import ./survivors { Holding }

pub data Series { name: Text, survey: Survey }

// All of a series that's decided before any supplement is looked at.
data Settled {
  editions: List<Text>,
  issues: List<Issue>,
  placed: Placed,
  arrivals: List<Move> = [],  // the issues that have moved here
}

// The series are in order of rank.
pub fn check(listing: Listing) -> List<Series> {
  if listing.has_editions { return check_editions(listing) }

  // With no editions there's nothing to refile, join or move. Those steps would give the same
  // answer, but each copies every issue, so they're skipped for speed.
  [Series { name: main_edition, survey: survey.of(listing) }]
}

// Supplements never advance the count of regular issues, or change what's found in their numbers.
pub proof fn supplements_change_no_count(one: Listing, other: Listing) {
  require one.issues == other.issues and not one.has_editions and not other.has_editions

  claim if check(one) returns ones and check(other) returns others {
    ones is [Series { survey: first, .. }]
      and others is [Series { survey: second, .. }]
      and first.issue_count == second.issue_count
      and total_lost(first.findings) == total_lost(second.findings)
      and first.periods == second.periods
      and first.customs == second.customs
      and every found in first.findings {
        if found.kind is :slip | :misprint | :unplaced | :unnumbered | :extra {
          second.findings.has(found)
        }
      }
  }
}

// Supplements never change a rank, a join or a move.
pub proof fn supplements_change_no_series(one: Listing, other: Listing) {
  require one.issues == other.issues and one.has_editions and other.has_editions

  claim if check(one) returns first and check(other) returns second {
    first.size == second.size and every at in 0..first.size {
      first[at].name == second[at].name
        and first[at].survey.issue_count == second[at].survey.issue_count
        and total_lost(first[at].survey.findings) == total_lost(second[at].survey.findings)
        and every found in first[at].survey.findings {
          if found.kind is :doubtful_edition { second[at].survey.findings.has(found) }
        }
    }
  }
}

fn check_editions(listing: Listing) -> List<Series> {
  issues = sundays.refile(listing.issues)
  settled = settle(issues)
  supplements = share_out(sundays.refile_supplements(listing.supplements, issues), settled)
  holdings = settled.map(it => Holding(it.name(), it.placed))
  List.filled_by(settled.size, at => {
    alone = survey.of_placed(settled[at].placed, merging.supplements(supplements[at]))
    Series {
      name: settled[at].name(),
      survey: among_others(alone, settled[at].arrivals, holdings, at),
    }
  })
}

// Adds what the other series have to say to the survey of the one at position `own`.
fn among_others(alone: Survey, arrivals: [Move], holdings: [Holding], own: Int) -> Survey {
  // What another series holds hides no finding, and changes only its evidence.
  claim result == Survey { ..alone, findings: result.findings }
  claim result.findings.size == alone.findings.size + arrivals.size
  claim total_lost(result.findings) == total_lost(alone.findings)
  claim every found in alone.findings { result.findings.has(survivors.noted(found, holdings, own)) }
  claim every move in arrivals { result.findings.has(move.finding()) }
  claim if every found in alone.findings { found.kind is not :doubtful_edition } {
    every found in result.findings {
      if found.kind is :doubtful_edition {
        any move in arrivals { found == move.finding() }
      }
    }
  }

  var findings = alone.findings.map(found => survivors.noted(found, holdings, own))
  findings.append(arrivals.map(move => move.finding()))
  findings.sort_by(found => (Int(found.kind), found.date[..]))
  Survey { ..alone, findings }
}

fn settle(listed: [Issue]) -> List<Settled> {
  var settled = editions.join(listed).map(names => {
    Settled(names, listed.filter(issue => names.has(issue.edition)))
  })

  all_moves = moves.find(settled.map(it => it.placed), settled.map(it => it.editions), listed)
  issues = after_moves(settled, all_moves)
  for at in 0..settled.size {
    if not all_moves.any(move => move.from == at or move.to == at) { continue }
    arrivals = all_moves.filter(move => move.to == at)
    settled[at] = Settled { ..Settled(settled[at].editions, issues[at]), arrivals }
  }

  settled
}

// The issues of each series.
fn after_moves(settled: [Settled], all_moves: [Move]) -> List<List<Issue>> {
  claim result.sum(share => share.size) == settled.sum(series => series.issues.size)

  destinations = moves.by_line(all_moves)
  var shares = List.filled(settled.size, List<Issue>())
  for from, series in settled {
    invariant shares.sum(it => it.size) == settled[..from].sum(it => it.issues.size)

    for at, issue in series.issues {
      invariant shares.sum(it => it.size) == settled[..from].sum(it => it.issues.size) + at

      shares[destinations.get(issue.line) else from].push(issue)
    }
  }

  shares
}

fn Settled.new(editions: [Text], listed: [Issue]) -> Settled {
  issues = merging.issues(listed)
  Settled { editions, issues, placed: placing.rejoin_and_place(issues) }
}

fn Settled.name(self) -> Text { @editions.join(" + ") }

// The supplements of each series.
fn share_out(supplements: [Supplement], settled: [Settled]) -> List<List<Supplement>> {
  claim result.sum(share => share.size) == supplements.size
  claim every supplement in supplements { result.any(share => share.has(supplement)) }

  var shares = List.filled(settled.size, List<Supplement>())
  for supplement in supplements { shares[home_of(supplement, settled)].push(supplement) }
  shares
}

fn home_of(supplement: Supplement, settled: [Settled]) -> Int {
  settled.find_where(it => it.editions.has(supplement.edition))
    else settled.find_where(it => not listed_under(supplement.date, it.issues).is_empty())
    else 0
}
