// The whole check, from a listing to what was calendar and found.
import ./corrections
import ./finding { Finding }
import ./fragments
import ./gaps
import ./listing { Listing }
import ./numbering { Custom }
import ./pages
import ./placing { Placed }
import ./rhythm { Period }
import ./sequence
import ./slips
import ./supplements

pub data Survey {
  issue_count: Size,
  supplement_count: Size,
  periods: List<Period>,
  customs: List<Custom>,
  findings: List<Finding>,  // in order of kind, and then of date
}

pub fn of(listing: Listing) -> Survey {
  placed = placing.place(fragments.rejoin(listing.issues))
  Placed { calendar, entries, .. } = placed
  steps =
    List.filled_by(entries.size - 1, at => sequence.step(calendar, entries[at], entries[at + 1]))
  turnovers = numbering.turnovers(entries, steps)
  var findings = slips.find(calendar, entries, steps, turnovers) + corrections.find(placed)
  findings.append(pages.find(placed, steps, listing.supplements))
  findings.append(supplements.undated(listing.supplements))
  dated = listing.supplements.filter(it => it.day is not none)
  for index in 1..entries.size {
    (before, after) = (entries[index - 1], entries[index])
    for gap in gaps.between(calendar, before, after) {
      evidence = gap.evidence + supplements.between(dated, before, after)
      findings.push(Finding { ..gap, evidence })
    }
  }

  findings.sort_by(found => (Int(found.kind), found.date[..]))
  Survey {
    issue_count: entries.size + placed.unplaced.size,
    supplement_count: listing.supplements.size,
    periods: calendar.schedule.periods,
    customs: numbering.customs(turnovers),
    findings,
  }
}

pub fn Survey.lost_count(self) -> Int { @findings.sum(found => found.lost) }
