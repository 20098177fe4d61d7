// The whole check, from a listing to what was learned and found.
import ./calendar
import ./finding { Finding }
import ./gaps
import ./listing { Listing }
import ./numbering { Custom }
import ./rhythm { Period }
import ./sequence
import ./slips

pub data Survey {
  issue_count: Size,
  supplement_count: Size,
  periods: List<Period>,
  customs: List<Custom>,
  findings: List<Finding>,  // in order of kind, and then of date
}

pub fn of(listing: Listing) -> Survey {
  entries = listing.issues.filter_map(issue => sequence.as_listed(issue))
  learned = calendar.learn(entries.map(entry => entry.mark))
  steps =
    List.filled_by(entries.size - 1, at => sequence.step(learned, entries[at], entries[at + 1]))
  turnovers = numbering.turnovers(entries, steps)
  var findings = slips.find(learned, entries, steps, turnovers)
  for index in 1..entries.size {
    findings.append(gaps.between(learned, entries[index - 1], entries[index]))
  }

  findings.sort_by(found => (Int(found.kind), found.date[..]))
  Survey {
    issue_count: entries.size,
    supplement_count: listing.supplements.size,
    periods: learned.schedule.periods,
    customs: numbering.customs(turnovers),
    findings,
  }
}

pub fn Survey.lost_count(self) -> Int { @findings.sum(found => found.lost) }
