import random
import ./filings {
  Damages, InnerSunday, Place, Title, damaged, rows_of, series_names, spring, two_series,
}
import ./finding { Finding }
import ./papers { Paper, Scan, headlines, run_of, series_of }

fn supplement_counts(date: Str, edition: Str) -> List<Size> {
  series_of(two_series + ["{date},,Art,1,supplement,{edition}"])
    .map(it => it.survey.supplement_count)
}

test "a supplement goes with the edition that it names, whatever its date" {
  expect supplement_counts("1900-01-01", "Weekly") == [0, 1]
  expect supplement_counts("1900-01-09", "daily") == [1, 0]
}

test "a supplement of no edition goes with the first series that lists its date, or else the first" {
  edition = each("", "literary")
  expect supplement_counts(each("1900-01-09", "undated"), edition) == [0, 1]
  expect supplement_counts(each("1900-01-02", "1900-01-08"), edition) == [1, 0]
}

test "one series' pages don't fill another's issue" {
  rows = two_series
    + ["1900-01-02,1,2,4,,daily", "1900-01-02,1,2,2,,weekly", "1900-01-02,,Art,3,supplement,weekly"]
  expect series_of(rows)[0].survey.findings.map(it => it.summary)
    == ["vol. 1 no. 2 lacks pages 2-3"]
}

test "within a series, an issue or a supplement is one, whatever editions its rows name" {
  rows: List<Text> = [
    "1900-01-01,1,1,1,,daily",
    "1900-01-02,1,2,1,,sunday",
    "1900-01-03,1,3,3,,sunday",
    "1900-01-03,1,3,1,,daily",
    "1900-01-04,1,4,1,,daily",
    "1900-01-04,1,,1,,daily",
    "1900-01-05,1,5,1,,sunday",
    "1900-01-06,1,6,1,,daily",
    "1900-01-01,,Art,4,supplement,sunday",
    "1900-01-01,1,Art,1,supplement,",
  ]
  [only] = series_of(rows) else panic("there's one series")
  expect only.name == "daily + sunday"
  expect only.survey == papers.survey_of(rows.map(row => row.cut_last(',').0))
}

fn without_other_series(findings: [Finding]) -> List<Finding> {
  findings.filter(found => found.kind is not :doubtful_edition).map(found => {
    Finding { ..found, evidence: found.evidence.filter(line => not line.contains(" scanned on ")) }
  })
}

// The series that reports a move of the issue that begins at this line.
fn mover(all: [Series], line: Int) -> Int? {
  all.find_where(it => it.survey.findings.any(found => {
    found.kind is :doubtful_edition and found.evidence[0].ends_with("(line {line})")
  }))
}

// Every row goes to just one of the listings that are compared, so none is dropped or counted
// twice.
test "each series gets the report of its own rows, but for the moves that it lists" (
  damages: Damages,
  supplements: List<(Place, Title)>,
) {
  filed = damaged(damages, supplements)
  all = series_of(rows_of(filed))
  expect all.map(it => it.name) == series_names
  for at, series in all {
    // Blank rows keep the line numbers.
    var own = List<Text>()
    for it in filed {
      is_own = (mover(all, own.size + 2) else it.title().home) == at
      own.append(Paper { scans: [it.scan] }.rows().map(row => if is_own { row } else { ",,,," }))
    }

    expect Survey { ..series.survey, findings: without_other_series(series.survey.findings) }
      == papers.survey_of(own)
  }
}

test "Sundays that are filed under another edition come back, and lost ones are still told" (
  misfiled: (InnerSunday, InnerSunday),
  lost: InnerSunday,
  title: Title,
) {
  var filed = spring()
  sundays = filed.size - 11
  for week in [misfiled.0, misfiled.1] { filed[sundays + week].edition = title.name }
  filed[sundays + lost].scan.pages = []
  all = series_of(rows_of(filed))
  expect all.map(it => (it.survey.issue_count, it.survey.lost_count()))
    == [(84, 0), (61, 0), (10, 1)]
}

test "the order of the rows changes no series" (damages: Damages, seed: u16) {
  rows = rows_of(damaged(damages))
  var shuffled = copy rows, rng = random.new(seed)
  rng.shuffle(edit shuffled)
  expect headlines(series_of(shuffled)) == headlines(series_of(rows))
}

test "a listing with no editions gets the same answer by either of check's paths" (
  damages: Damages,
  supplements: List<Place>,
) {
  var paper = Paper {
    scans: damaged(damages).filter(it => it.title().home == 0).map(it => it.scan),
  }

  for place in supplements {
    paper.scans.push(Scan { ..paper.scans[place % paper.scans.size], kind: "supplement" })
  }

  plain = papers.listing_of(paper.rows())
  expect not plain.has_editions and check(plain) == check_editions(plain)
}

test "supplements change no rank, join or move" (damages: Damages, title: Title) {
  filed = damaged(damages)
  supplements = spring().map(it => it.as_supplement_of(title))
  expect series_of(rows_of(filed + supplements)).map(it => counts_and_moves(it))
    == series_of(rows_of(filed)).map(it => counts_and_moves(it))
}

fn counts_and_moves(series: Series) -> (Text, Int, Int, List<Finding>) {
  moved = series.survey.findings.filter(found => found.kind is :doubtful_edition)
  (series.name, series.survey.issue_count, series.survey.lost_count(), moved)
}

test "an edition that's renamed partway makes two series, and a loss at the change isn't seen" {
  scans = Paper(run_of("Sat", "1900-01-01", "1900-06-30")).scans
  rows = Paper { scans: scans[..14] }.rows_as("star") + Paper { scans: scans[15..] }.rows_as("sun")
  expect series_of(rows).map(it => (it.name, it.survey.lost_count())) == [("star", 0), ("sun", 0)]
}
