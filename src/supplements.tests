import ./papers { Scan, daily }

test "a supplement doesn't stand in for the lost issue whose number it bears" {
  var paper = daily()
  paper.on("1900-03-01").kind = "supplement"
  expect paper.findings() == ["1900-03-01 1 issue lost: vol. 1 no. 52"]
  expect paper.survey().findings[0].evidence.last()
    == "supplement 52 of Thu 1900-03-01 (line 206) was scanned, but no regular issue of that day"
}

test "a supplement on a skipped date doesn't make it a lost issue" {
  var paper = daily(["1900-03-01"])
  paper.scans.push(Scan { date: "1900-03-01", volume: 1, number: each(51, 52), kind: "supplement" })
  expect paper.survey().findings.map(found => found.kind) == [:skipped_date]
}

test "a printer who counts a supplement has slipped" {
  var paper = daily()
  paper.slip("1900-12-03", "1900-12-31", 1)
  paper.scans.push(Scan { date: "1900-12-02", volume: 1, number: 289, kind: "supplement" })
  expect paper.findings()
    == ["1900-12-03 vol. 1 no. 290: the number is 1 too high, carried through 25 issues"]
}

test "a supplement's impossible date is reported" {
  var paper = daily()
  paper.scans.push(Scan { date: "1900-02-30", volume: 1, number: none, kind: "supplement" })
  expect paper.findings() == ["1900-02-30 supplement has an impossible date"]
}

test "a supplement is counted once, even if only some of its rows give a volume" {
  rows: List<Text> = [
    "1900-01-06,1,5,1,", "1900-01-06,1,A,1,supplement", "1900-01-06,,A,2,supplement",
  ]
  expect papers.survey_of(rows).supplement_count == 1
}
