// Lays a survey out for people to read.
import ./days { date_of }
import ./survey { Survey }

pub fn as_text(survey: Survey) -> Text {
  var out = "{survey.issue_count.with_noun("regular issue")} and "
  out += "{survey.supplement_count.with_noun("supplement")} scanned.\n"
  out += "\nPublishing days\n"
  for period in survey.periods {
    out += "  {date_of(period.first)} to {date_of(period.last)}  {period.rhythm}\n"
  }

  out
}
