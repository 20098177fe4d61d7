// Reports each issue whose place in the sequence isn't the one that the listing gives it.
import ./days { date_of, show_day }
import ./finding { Finding }
import ./holes
import ./listing { Issue }
import ./placing { Placed }
import ./sequence { Entry }
import ./slots
import ./typos

pub fn find(placed: Placed) -> List<Finding> {
  claim every found in result {
    found.lost == 0 and found.kind is not :gap | :slip | :doubtful_edition
  }

  var findings = placed.unplaced.map(issue => unplaced(placed, issue))
  for at, entry in placed.entries {
    if entry.issue.label != entry.mark.label { findings.push(renumbered(placed, at)) }
    if entry.issue.day != entry.mark.day { findings.push(redated(placed, at)) }
    if is_extra(placed, at) { findings.push(extra(placed, at)) }
    findings.append(entry.issue.fragments.filter_map(fragment => misfiled(fragment, entry)))
  }

  findings
}

// Describes the entries on each side of a place.
fn surroundings(placed: Placed, before: Int, after: Int) -> List<Text> {
  var lines = List<Text>()
  if placed.entries.get(before) is some(entry) { lines.push("it comes after {entry}") }
  if placed.entries.get(after) is some(entry) { lines.push("it comes before {entry}") }
  lines
}

fn renumbered(placed: Placed, at: Int) -> Finding {
  entry = placed.entries[at]
  var evidence = surroundings(placed, at - 1, at + 1)
  evidence.push(
    "its date, {show_day(entry.mark.day)} (line {entry.issue.line}), is a publishing day"
  )
  Finding {
    kind: if entry.issue.label is none { :unnumbered } else { :misprint },
    date: entry.issue.date,
    confidence: if 0 < at < placed.entries.size - 1 { :likely } else { :possible },
    summary: "{entry.issue.name()} should be {entry.mark.label}",
    evidence,
  }
}

fn redated(placed: Placed, at: Int) -> Finding {
  entry = placed.entries[at]
  likeness = typos.of_dates(entry.issue.date, entry.mark.day)
  var evidence: List<Text> = [objection(placed, entry.issue)]
  evidence.append(surroundings(placed, at - 1, at + 1).map(line => "by its number {line}"))
  evidence.push("{show_day(entry.mark.day)} is a publishing day with no other issue")
  evidence.push(likeness.reason)
  Finding {
    kind: :doubtful_date,
    date: entry.issue.date,
    confidence: if could_be_true(placed, at) or likeness is :unlike { :possible } else { :likely },
    summary: "{entry.mark.label} should be dated {date_of(entry.mark.day)}",
    evidence,
  }
}

// Whether the listed date has an explanation too. An issue that's in sequence under it may have
// come out early or late, and one that's dated into a gap may have a misprinted number instead.
fn could_be_true(placed: Placed, at: Int) -> Bool {
  day = placed.entries[at].issue.day else return false
  listed = slots.around(placed.entries, day)
  slots.of_entry(placed.entries, at).encloses(day)
    or (listed.is_free(placed.calendar, day) and not listed.is_at_an_end())
}

// Why the date in the listing isn't believed.
fn objection(placed: Placed, issue: Issue) -> Text {
  day = issue.day else return "\"{issue.date}\" (line {issue.line}) isn't a date"
  listed = "{show_day(day)} (line {issue.line})"
  if placed.entries.get(slots.around(placed.entries, day).at - 1) is some(other)
      and other.mark.day == day {
    return "{listed} is also the date of {other.mark.label}"
  }

  if not placed.calendar.schedule.is_due(day) { return "{listed} isn't a publishing day" }
  "the numbering doesn't point to {listed}"
}

// A fragment may turn out to have been right, or just to have had its number left blank.
fn misfiled(fragment: Issue, host: Entry) -> Finding? {
  is_misdated = fragment.day != host.mark.day
  if not is_misdated and (fragment.label else host.mark.label) == host.mark.label { return none }
  pages = holes.name(holes.spans_of(fragment.pages))
  is_unlike = is_misdated and typos.of_dates(fragment.date, host.mark.day) is :unlike
  Finding {
    kind: if is_misdated { :doubtful_date } else { :misprint },
    date: fragment.date,
    confidence: if is_unlike { :possible } else { :likely },
    summary: if is_misdated {
      "{pages} of {host.mark.label} should be dated {date_of(host.mark.day)}"
    } else {
      "{pages} of {fragment.name()} should be in {host.mark.label}"
    },
    evidence: [
      "the listing has only {pages} under this date and number (line {fragment.line})",
      "{host} has no other {pages}",
    ],
  }
}

fn is_extra(placed: Placed, at: Int) -> Bool {
  day = placed.entries[at].mark.day
  not placed.calendar.schedule.is_due(day) or placed.entries.get(at - 1)?.mark.day == day
}

fn extra(placed: Placed, at: Int) -> Finding {
  entry = placed.entries[at]
  var evidence = surroundings(placed, at - 1, at + 1)
  evidence.push("no ordinary publishing day is free for it (line {entry.issue.line})")
  Finding {
    kind: :extra,
    date: "{date_of(entry.mark.day)}",
    confidence: :likely,
    summary: "{entry.mark.label} appeared outside the usual rhythm",
    evidence,
  }
}

fn unplaced(placed: Placed, issue: Issue) -> Finding {
  var evidence: List<Text> = [objection(placed, issue)]
  if issue.day is some(day) {
    at = slots.around(placed.entries, day).at
    evidence.append(surroundings(placed, at - 1, at).map(line => "by its date {line}"))
  }

  if placed.entries.first_where(entry => entry.mark.label == issue.label) is some(twin) {
    evidence.push("it may be a second scan of, or an unmarked supplement to, {twin}")
  }

  Finding {
    kind: :unplaced,
    date: issue.date,
    confidence: :possible,
    summary: "{issue.name()} fits nowhere in the sequence",
    evidence,
  }
}
