import ./papers { Paper, Scan, run_of, series_of, six_days }

fn winter() -> Paper { Paper(run_of(six_days, "1900-11-01", "1901-02-28")) }

// The findings of the edition "own". Its evidence comes after its neighbors and its days due.
fn later_evidence(own: Paper, others: [Text]) -> List<List<Text>> {
  series = series_of(own.rows_as("own") + others).first_where(it => it.name == "own")
    else panic("it's a series")
  series.survey.findings.map(found => copy found.evidence[2..])
}

test "the other series end a gap's evidence, in order of rank" {
  var own = winter(), thin = winter(), bare = winter()
  own.lose("1900-11-06", "1900-11-08")
  own.scans.push(Scan { date: "1900-11-07", volume: 1, number: none, kind: "supplement" })
  thin.lose("1900-11-06")
  bare.lose("1900-11-06", "1900-11-08")
  others = thin.rows_as("a") + winter().rows_as("b") + bare.rows_as("c")
  expect later_evidence(own, others) == [
    [
      "supplement of Wed 1900-11-07 (line 402) was scanned, but no regular issue of that day",
      "b was scanned on 3 of those days",
      "a was scanned on 2 of those days",
    ],
  ]
}

test "another series' survivors are named at a possible gap, and not at a day off" {
  var own =
    Paper(run_of(six_days, "1900-11-01", "1901-02-28").filter(it => it != papers.day("1901-02-05")))
  own.lose("1900-12-31")
  expect later_evidence(own, winter().rows_as("other")) == [
    [
      "the numbers restart, so they can't show how many issues came before",
      "other was scanned on 1 of those days",
    ],
    ["the numbers are unbroken"],
  ]
}

test "another series' misdated issue survives on its corrected date, and not as listed" {
  var own = winter(), other = winter()
  own.lose("1900-11-06")
  own.lose("1900-11-16")
  other.lose("1900-11-16")
  other.on("1900-11-06").date = "1900-11-16"
  expect later_evidence(own, other.rows_as("other"))
    == [["other was scanned on 1 of those days"], []]
}

test "a day survives in another series once, and only if it was due and has a regular issue" {
  var own = winter(), other = winter()
  own.lose("1900-11-10", "1900-11-12")
  other.on("1900-11-12").kind = "supplement"
  for date in ["1900-11-10", "1900-11-11"] {
    other.scans.push(Scan { date, volume: 40, number: 700 })
  }

  expect later_evidence(own, other.rows_as("other")) == [["other was scanned on 1 of those days"]]
}
