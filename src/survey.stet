// The whole check of one series, from its listing to what was learned and found.
import ./corrections
import ./finding { Finding, total_lost }
import ./gaps
import ./listing { Listing, Supplement }
import ./numbering { Custom }
import ./pages
import ./placing { Placed }
import ./rhythm { Period }
import ./sequence { is_plain_loss, missing_between }
import ./slips
import ./supplements

pub data Survey {
  issue_count: Size,
  supplement_count: Size,
  periods: List<Period>,
  customs: List<Custom>,
  findings: List<Finding>,  // in order of kind, and then of date
}

pub fn of(listing: Listing) -> Survey {
  of_placed(placing.rejoin_and_place(listing.issues), listing.supplements)
}

pub fn of_placed(placed: Placed, scanned: [Supplement]) -> Survey {
  spec run = placed.entries
  spec steps_of_run = sequence.steps(placed.calendar, run)

  spec turns = numbering.turnovers(run, steps_of_run)
  spec slipped = slips.find(placed.calendar, run, steps_of_run, turns)
  spec numbered = slipped + corrections.find(placed)

  claim result.issue_count == run.size + placed.unplaced.size
  claim result.periods == placed.calendar.schedule.periods
    and result.customs == numbering.customs(turns)
  claim every found in numbered { result.findings.has(found) }
  claim every found in result.findings {
    numbered.has(found) or found.kind is :gap | :skipped_date | :missing_pages | :doubtful_date
  }

  claim every found in result.findings { found.kind is not :doubtful_edition }

  // Each slip is listed once, and never at an issue that only carries it forward.
  claim result.findings.count(it => it.kind is :slip) == slipped.count(it => it.kind is :slip)
  claim every found in result.findings {
    if found.kind is :slip { slips.is_at_a_jump(found, run) }
  }

  // Each step's lost issues are counted once, and nothing else is.
  claim total_lost(result.findings) == steps_of_run.sum(step => step.lost)
  claim every found in result.findings { found.lost == 0 or found.kind is :gap }

  // Wherever numbers are missing and there are days to hold them, they're in that total.
  claim every at in 1..run.size {
    (before, after) = (run[at - 1], run[at])
    if is_plain_loss(placed.calendar, before, after) {
      steps_of_run[at - 1].lost == missing_between(before, after)
    }
  }

  // Nobody is sent to look for more issues than there were empty days at breaks in the numbers.
  claim total_lost(result.findings) <= sequence.most_lost_in(placed.calendar, run)

  // If the numbers are unbroken from end to end, nothing is lost. Nothing is called a gap either,
  // unless a silence may hide a restart, or only a supplied number speaks for it.
  claim if sequence.is_unbroken(run) {
    every found in result.findings { found.lost == 0 }
  }

  claim if sequence.is_unbroken(run) and sequence.hides_no_loss(placed.calendar, run) {
    finding.count_no_loss(result.findings)
  }

  Placed { calendar, entries, .. } = placed
  steps = sequence.steps(calendar, entries)
  turnovers = numbering.turnovers(entries, steps)
  var others = corrections.find(placed) + pages.find(placed, steps, scanned)
  others.append(supplements.undated(scanned))
  prove total_lost(others) == 0
  others.append(gaps.find(calendar, entries, steps, scanned))
  prove others.count(it => it.kind is :slip) == 0
  var findings = slips.find(calendar, entries, steps, turnovers)
  prove total_lost(findings) == 0
  findings.append(others)

  // Without this step, the proof needs a long search.
  prove total_lost(findings) == steps.sum(step => step.lost)
  findings.sort_by(found => (Int(found.kind), found.date[..]))
  Survey {
    issue_count: entries.size + placed.unplaced.size,
    supplement_count: scanned.size,
    periods: calendar.schedule.periods,
    customs: numbering.customs(turnovers),
    findings,
  }
}

pub fn Survey.lost_count(self) -> Int {
  claim result == total_lost(@findings)

  @findings.sum(found => found.lost)
}
