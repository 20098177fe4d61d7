// Lays the surveys out for people to read, on a terminal or in a spreadsheet.
import csv
import printf
import ./days { date_of }
import ./finding { Finding, Kind, total_lost }
import ./series { Series }
import ./steps { Turn }
import ./survey { Survey }

spec fn counted(count: Int, noun: [u8]) -> [u8] {
  decimal_with_commas(count) + " ".bytes + noun + if count == 1 { [] } else { "s".bytes }
}

spec fn headline_of(issues: Int, supplements: Int, lost: Int) -> [u8] {
  counted(issues, "regular issue")
    + " and ".bytes
    + counted(supplements, "supplement")
    + " scanned, ".bytes
    + counted(lost, "issue")
    + " lost.\n".bytes
}

fn headline(issues: Int, supplements: Int, lost: Int) -> Text {
  claim result.bytes == headline_of(issues, supplements, lost)

  var out = "{issues.with_noun("regular issue")} and "
  out += "{supplements.with_noun("supplement")} scanned, "
  out + "{lost.with_noun("issue")} lost.\n"
}

pub fn as_text(all: [Series], shows_routine: Bool) -> Text {
  // The first line's totals are the sums of the series' own.
  claim headline_of(
    all.sum(it => it.survey.issue_count),
    all.sum(it => it.survey.supplement_count),
    all.sum(it => total_lost(it.survey.findings)),
  ).is_prefix_of(result.bytes)

  if all is [only] { return of_survey(only.survey, shows_routine) }
  totals = headline(
    all.sum(it => it.survey.issue_count),
    all.sum(it => it.survey.supplement_count),
    all.sum(it => it.survey.lost_count()),
  )
  totals + all.map(it => section(it, shows_routine)).join("")
}

fn section(series: Series, shows_routine: Bool) -> Text {
  "\n== {printf.replace_control_chars(series.name)} ==\n{of_survey(series.survey, shows_routine)}"
}

pub fn of_survey(survey: Survey, shows_routine: Bool) -> Text {
  // The total that's printed is the sum of what the findings count.
  claim headline_of(survey.issue_count, survey.supplement_count, total_lost(survey.findings))
    .is_prefix_of(result.bytes)

  headline(survey.issue_count, survey.supplement_count, survey.lost_count())
    + details(survey, shows_routine)
}

fn details(survey: Survey, shows_routine: Bool) -> Text {
  var out: Text = "\nPublishing days\n"
  for period in survey.periods {
    out += "  {date_of(period.first)} to {date_of(period.last)}  {period.rhythm}\n"
  }

  out += "\nNumbering\n"
  if survey.customs.is_empty() { out += "  no regular new volume or restart was seen\n" }
  for custom in survey.customs {
    out += "  {date_of(custom.first)} to {date_of(custom.last)}  {describe_turn(custom.turn)}"
    out += " ({custom.count.with_noun("time")})\n"
  }

  for kind in Kind.all {
    findings = survey.findings.filter(found => found.kind == kind)
    if findings.is_empty() { continue }
    out += "\n{kind.heading} ({findings.size.with_commas()})"
    if kind.is_routine and not shows_routine {
      out += ": use --all to list them\n"
      continue
    }

    out += "\n"
    for found in findings { out += describe(found) }
  }

  out
}

// A row for each finding, for a spreadsheet.
pub fn as_csv(all: [Series], shows_routine: Bool, shows_edition: Bool) -> Text {
  var out: Text = "kind,date,confidence,lost,summary,evidence"
  out += if shows_edition { ",edition\n" } else { "\n" }
  for series in all {
    for found in series.survey.findings {
      if found.kind.is_routine and not shows_routine { continue }
      var cells = cells_of(found)
      if shows_edition { cells.push(series.name) }
      out += csv_row(cells.map(cell => printf.replace_control_chars(cell)), shows_edition)
    }
  }

  out
}

// The writer that defuses formulas also quotes a whole row for a "; " or a " + ". Rows that show an
// edition are to have no needless quotes, so they only go through it if they could hold a formula.
fn csv_row(cells: [Text], shows_edition: Bool) -> Text {
  var writer = if shows_edition and not cells.any(cell => could_hold_formula(cell)) {
    csv.Writer.for_programs(',', line_ending: :lf)
  } else {
    csv.Writer.for_people(',', line_ending: :lf)
  }

  writer.write_row(cells)
  writer.take_text()
}

const cell_breaks = ascii_set(" ,;\"")

// A spreadsheet may be set to split cells at other marks. The + between two editions starts none.
fn could_hold_formula(cell: Str) -> Bool {
  closed_up = cell.replace(" + ", "+ ")
  closed_up.split_in(cell_breaks).any(word => word.get(0) is some('=' | '@' | '+' | '-'))
}

fn cells_of(found: Finding) -> List<Text> {
  evidence = found.evidence.join("; ")
  [found.kind.name, found.date, found.confidence.name, "{found.lost}", found.summary, evidence]
}

table describe_turn(turn: Turn) -> Str {
  :restart           => "the numbers restart with each volume"
  :carry_on          => "the numbers carry on into each new volume"
  :restart_in_volume => "the numbers restart on their own"
}

// A finding can quote the listing, which mustn't be able to drive the terminal.
fn describe(found: Finding) -> Text {
  var lines: List<Text> = ["  {found.date}  {found.summary} [{found.confidence.name}]"]
  for reason in found.evidence { lines.push("      - {reason}") }
  lines.map(line => printf.replace_control_chars(line)).join("\n") + "\n"
}

expect not could_hold_formula(each("daily + sunday", "a.m. + p.m.", "19??-02-16; no. 1, 2"))
expect could_hold_formula(each("=1", "+ a", "a + -b", "a; + b", "a, + b", "a; @b", "a;-b", `"=1`))
