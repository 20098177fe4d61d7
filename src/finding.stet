// One thing for the preservation team to look at.
import ./days { Day }

// A routine finding needs no action, and is listed only on request.
pub table Kind     | heading: Str              | is_routine: Bool {
  gap              | "Gaps"                    | false
  missing_pages    | "Missing pages"           | false
  doubtful_date    | "Doubtful dates"          | false
  doubtful_edition | "Doubtful editions"       | false
  slip             | "Numbering slips"         | false
  misprint         | "Misprinted numbers"      | false
  unplaced         | "Issues that fit nowhere" | false
  unnumbered       | "Unnumbered issues"       | true
  extra            | "Extra issues"            | true
  skipped_date     | "Skipped dates"           | true
}

pub type Confidence = likely | possible

pub type Evidence = List<Text> where not it.is_empty()

pub data Finding {
  kind: Kind,
  date: Text,  // the date in the listing, or the first one that a gap may be on
  confidence: Confidence,
  summary: Text,
  evidence: Evidence,
  lost: Size = 0,            // the number of issues that it counts as lost
  days_due: List<Day> = [],  // of a gap: the days that its issues may have appeared on
}

pub spec fn total_lost(findings: [Finding]) -> Int { findings.sum(found => found.lost) }

pub spec fn count_no_loss(findings: [Finding]) -> Bool {
  every found in findings { found.lost == 0 and found.kind is not :gap }
}
