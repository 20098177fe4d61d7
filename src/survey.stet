// The whole check, from a listing to what was learned and found.
import ./corrections
import ./finding { Finding, total_lost }
import ./fragments
import ./gaps
import ./listing { Issue, Listing }
import ./numbering { Custom }
import ./pages
import ./placing { Placed }
import ./rhythm { Period }
import ./sequence
import ./slips
import ./supplements

pub data Survey {
  issue_count: Size,
  supplement_count: Size,
  periods: List<Period>,
  customs: List<Custom>,
  findings: List<Finding>,  // in order of kind, and then of date
}

// The regular issues in the order in which they're taken to have appeared.
fn in_sequence(issues: [Issue]) -> Placed { placing.place(fragments.rejoin(issues)) }

pub fn of(listing: Listing) -> Survey {
  spec placed_issues = in_sequence(listing.issues)

  // Each step's lost issues are counted once, and nothing else is.
  claim total_lost(result.findings)
    == sequence.steps(placed_issues.calendar, placed_issues.entries).sum(step => step.lost)
  claim every found in result.findings { found.lost == 0 or found.kind is :gap }

  // If the numbers are unbroken from end to end, nothing is lost or called a gap.
  claim if sequence.is_unbroken(placed_issues.entries) {
    every found in result.findings { found.lost == 0 and found.kind is not :gap }
  }

  placed = in_sequence(listing.issues)
  Placed { calendar, entries, .. } = placed
  steps = sequence.steps(calendar, entries)
  turnovers = numbering.turnovers(entries, steps)
  var findings = slips.find(calendar, entries, steps, turnovers) + corrections.find(placed)
  findings.append(pages.find(placed, steps, listing.supplements))
  findings.append(supplements.undated(listing.supplements))
  prove finding.count_no_loss(findings)
  prove total_lost(findings) == 0
  findings.append(gaps.find(calendar, entries, steps, listing.supplements))
  findings.sort_by(found => (Int(found.kind), found.date[..]))
  Survey {
    issue_count: entries.size + placed.unplaced.size,
    supplement_count: listing.supplements.size,
    periods: calendar.schedule.periods,
    customs: numbering.customs(turnovers),
    findings,
  }
}

pub fn Survey.lost_count(self) -> Int {
  claim result == total_lost(@findings)

  @findings.sum(found => found.lost)
}
