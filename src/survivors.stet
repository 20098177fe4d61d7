// What the other series hold from the days of a gap. It's evidence, and changes no count.
import ./days { Day }
import ./finding { Finding }
import ./placing { Placed }

// The days on which a series has a regular issue.
pub type Holding { name: Text, days: Set<Day> }

pub fn Holding.new(name: Str, placed: Placed) -> Holding {
  var days = Set.of(placed.entries.map(entry => entry.mark.day))
  days.extend(placed.unplaced.filter_map(issue => issue.day))
  Holding { name, days }
}

// `found` is of the series at position `own`. Only a gap has days due.
pub fn noted(found: Finding, holdings: [Holding], own: Int) -> Finding {
  claim result == Finding { ..found, evidence: result.evidence }
  claim found.evidence.is_prefix_of(result.evidence)

  var evidence = found.evidence
  for at, other in holdings {
    if at == own { continue }
    count = found.days_due.count(day => other.days.has(day))
    if count > 0 {
      evidence.push("{other.name} was scanned on {count} of those days")
    }
  }

  Finding { ..found, evidence }
}
