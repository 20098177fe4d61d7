// Reports each issue whose place in the sequence isn't the one that the listing gives it.
import ./days { show_day }
import ./finding { Finding }
import ./listing { Issue }
import ./placing { Placed }
import ./slots

pub fn find(placed: Placed) -> List<Finding> {
  var findings = placed.unplaced.map(issue => unplaced(placed, issue))
  for at, entry in placed.entries {
    if entry.issue.label != entry.mark.label { findings.push(renumbered(placed, at)) }
  }

  findings
}

// Describes the entries on each side of a place.
fn surroundings(placed: Placed, before: Int, after: Int) -> List<Text> {
  var lines = List<Text>()
  if placed.entries.get(before) is some(entry) { lines.push("it comes after {entry}") }
  if placed.entries.get(after) is some(entry) { lines.push("it comes before {entry}") }
  lines
}

fn renumbered(placed: Placed, at: Int) -> Finding {
  entry = placed.entries[at]
  var evidence = surroundings(placed, at - 1, at + 1)
  evidence.push(
    "its date, {show_day(entry.mark.day)} (line {entry.issue.line}), is a publishing day"
  )
  Finding {
    kind: if entry.issue.label is none { :unnumbered } else { :misprint },
    date: entry.issue.date,
    confidence: if 0 < at < placed.entries.size - 1 { :likely } else { :possible },
    summary: "{entry.issue.name()} should be {entry.mark.label}",
    evidence,
  }
}

fn unplaced(placed: Placed, issue: Issue) -> Finding {
  var evidence = List<Text>()
  if issue.day is some(day) {
    at = slots.around(placed.entries, day).at
    evidence.append(surroundings(placed, at - 1, at))
    evidence.push("no number is free for an issue of {show_day(day)} (line {issue.line})")
  } else {
    evidence.push("\"{issue.date}\" (line {issue.line}) isn't a date")
  }

  if placed.entries.first_where(entry => entry.mark.label == issue.label) is some(twin) {
    evidence.push("it may be a second scan of, or an unmarked supplement to, {twin}")
  }

  Finding {
    kind: :unplaced,
    date: issue.date,
    confidence: :possible,
    summary: "{issue.name()} fits nowhere in the sequence",
    evidence,
  }
}
