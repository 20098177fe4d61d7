import ./papers { series_of }

const two_series: List<Text> = [
  "1900-01-01,1,1,1,,daily",
  "1900-01-02,1,2,1,,daily",
  "1900-01-03,1,3,1,,daily",
  "1900-01-04,1,4,1,,daily",
  "1900-01-02,7,50,1,,weekly",
  "1900-01-09,7,51,1,,weekly",
  "undated,7,52,1,,weekly",
]

fn supplement_counts(date: Str, edition: Str) -> List<Size> {
  series_of(two_series + ["{date},,Art,1,supplement,{edition}"])
    .map(it => it.survey.supplement_count)
}

test "a supplement goes with the edition that it names, whatever its date" {
  expect supplement_counts("1900-01-01", "Weekly") == [0, 1]
  expect supplement_counts("1900-01-09", "daily") == [1, 0]
}

test "any other goes with the first series that lists its date, or the first of all" {
  edition = each("", "literary")
  expect supplement_counts(each("1900-01-09", "undated"), edition) == [0, 1]
  expect supplement_counts(each("1900-01-02", "1900-01-08"), edition) == [1, 0]
}

test "one series' pages don't fill another's issue" {
  rows = two_series
    + ["1900-01-02,1,2,4,,daily", "1900-01-02,1,2,2,,weekly", "1900-01-02,,Art,3,supplement,weekly"]
  expect series_of(rows)[0].survey.findings.map(it => it.summary)
    == ["vol. 1 no. 2 lacks pages 2-3"]
}

test "within a series, an issue or a supplement is one, whatever editions its rows name" {
  rows: List<Text> = [
    "1900-01-01,1,1,1,,daily",
    "1900-01-02,1,2,1,,sunday",
    "1900-01-03,1,3,3,,sunday",
    "1900-01-03,1,3,1,,daily",
    "1900-01-04,1,4,1,,daily",
    "1900-01-04,1,,1,,daily",
    "1900-01-05,1,5,1,,sunday",
    "1900-01-06,1,6,1,,daily",
    "1900-01-01,,Art,4,supplement,sunday",
    "1900-01-01,1,Art,1,supplement,",
  ]
  [only] = series_of(rows) else panic("there's one series")
  expect only.name == "daily + sunday"
  expect only.survey == papers.survey_of(rows.map(row => row.cut_last(',').0))
}
