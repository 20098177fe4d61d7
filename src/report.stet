// Lays a survey out for people to read, on a terminal or in a spreadsheet.
import csv
import printf
import ./days { date_of }
import ./finding { Finding, Kind, total_lost }
import ./steps { Turn }
import ./survey { Survey }

spec fn counted(count: Int, noun: [u8]) -> [u8] {
  decimal_with_commas(count) + " ".bytes + noun + if count == 1 { [] } else { "s".bytes }
}

spec fn headline_of(survey: Survey) -> [u8] {
  counted(survey.issue_count, "regular issue")
    + " and ".bytes
    + counted(survey.supplement_count, "supplement")
    + " scanned, ".bytes
    + counted(total_lost(survey.findings), "issue")
    + " lost.\n".bytes
}

fn headline(survey: Survey) -> Text {
  claim result.bytes == headline_of(survey)

  var out = "{survey.issue_count.with_noun("regular issue")} and "
  out += "{survey.supplement_count.with_noun("supplement")} scanned, "
  out + "{survey.lost_count().with_noun("issue")} lost.\n"
}

pub fn as_text(survey: Survey, shows_routine: Bool) -> Text {
  // The total that's printed is the sum of what the findings count.
  claim headline_of(survey).is_prefix_of(result.bytes)

  headline(survey) + details(survey, shows_routine)
}

fn details(survey: Survey, shows_routine: Bool) -> Text {
  var out: Text = "\nPublishing days\n"
  for period in survey.periods {
    out += "  {date_of(period.first)} to {date_of(period.last)}  {period.rhythm}\n"
  }

  out += "\nNumbering\n"
  if survey.customs.is_empty() { out += "  no regular new volume or restart was seen\n" }
  for custom in survey.customs {
    out += "  {date_of(custom.first)} to {date_of(custom.last)}  {describe_turn(custom.turn)}"
    out += " ({custom.count.with_noun("time")})\n"
  }

  for kind in Kind.all {
    findings = survey.findings.filter(found => found.kind == kind)
    if findings.is_empty() { continue }
    out += "\n{kind.heading} ({findings.size.with_commas()})"
    if kind.is_routine and not shows_routine {
      out += ": use --all to list them\n"
      continue
    }

    out += "\n"
    for found in findings { out += describe(found) }
  }

  out
}

// A row for each finding, for a spreadsheet.
pub fn as_csv(survey: Survey, shows_routine: Bool) -> Text {
  var writer = csv.Writer.for_people(',', line_ending: :lf)
  writer.write_row(["kind", "date", "confidence", "lost", "summary", "evidence"])
  for found in survey.findings {
    if found.kind.is_routine and not shows_routine { continue }
    evidence = found.evidence.join("; ")
    cells: List<Text> = [
      found.kind.name,
      found.date,
      found.confidence.name,
      "{found.lost}",
      found.summary,
      evidence,
    ]
    writer.write_row(cells.map(cell => printf.replace_control_chars(cell)))
  }

  writer.take_text()
}

table describe_turn(turn: Turn) -> Str {
  :restart           => "the numbers restart with each volume"
  :carry_on          => "the numbers carry on into each new volume"
  :restart_in_volume => "the numbers restart on their own"
}

// A finding can quote the listing, which mustn't be able to drive the terminal.
fn describe(found: Finding) -> Text {
  var lines: List<Text> = ["  {found.date}  {found.summary} [{found.confidence.name}]"]
  for reason in found.evidence { lines.push("      - {reason}") }
  lines.map(line => printf.replace_control_chars(line)).join("\n") + "\n"
}
