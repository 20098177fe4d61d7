import ./papers { columns, csv_of, edition_columns }

test "pages are gathered into issues, in order of date" {
  listing =
    read("{columns}\n1900-01-02,1,2,1,\n1900-01-01,1,1,2,\n1900-01-01,1,1,1,\n1900-01-01,1,1,2,")
  expect listing.issues.map(issue => issue.label) == [Label(1, 1), Label(1, 2)]
  expect listing.issues[0].pages == [1, 2]
  expect listing.issues[0].line == 3
}

test "a supplement is kept apart, whatever number it bears" {
  listing =
    read("{columns}\n1900-01-01,1,1,1,\n1900-01-01,1,1,5,Supplement\n1900-01-01,?,A,1,supplement")
  expect listing.issues.map(issue => issue.pages) == [[1]]
  expect listing.supplements.map(supplement => supplement.name) == ["1", "A"]
}

test "columns are found by name, in a spreadsheet's export too" {
  listing = read("\u{feff}Page;File; Issue;Date;Volume\r\n1;a.tif; 7 ;1900-01-01;\r\n;;;;\r\n")
  expect listing.issues.map(issue => issue.label) == [Label(none, 7)]
}

test "an impossible date and an unread number are kept for the checker" {
  listing = read("{columns}\n1900-01-01,1,1,1,\n1900-02-30,1,2,1,\n1900-03-01,1,,1,")
  expect listing.issues[1].day is none
  expect listing.issues[2].label is none
}

test "a bad row is refused, with its line" {
  row = each(
    "1900-01-02,x,2,1,",
    "1900-01-02,1,2a,1,",
    "1900-01-02,1,2,0,",
    "1900-01-02,1,2,99999999999999999999,",
    "1900-01-02,1,2,1,extra",
    "1900-01-02,1,2",
  )
  expect read("{columns}\n1900-01-01,1,1,1,\n{row}\n") fails Invalid { line: 3, .. }
}

test "a listing with nothing to learn from is refused" {
  expect read(each("", "date,volume,issue\n", "{columns}\n")) fails Invalid { line: 1, .. }
  expect read("{columns}\n01/02/1900,1,1,1,") fails Invalid { line: 2, .. }
}

test "an edition's name is trimmed and put in lower case, and blank means main" {
  rows = [" SUNDAY ", "Sunday", "", "Main", "ÉTÉ"].map(name => "1900-01-01,1,1,1,,{name}")
  listing = read(csv_of(rows, edition_columns))
  expect listing.issues.map(issue => (issue.edition, issue.line))
    == [("main", 4), ("sunday", 2), ("ÉtÉ", 6)]
  expect listing.has_editions and not read("{columns}\n1900-01-01,1,1,1,").has_editions
}

fn fifty_editions() -> Text {
  csv_of(List.filled_by(50, n => "1900-01-01,1,1,1,,e{n}"), edition_columns) + "\n"
}

test "over 50 editions are refused, and only regular issues make one" {
  fifty = fifty_editions()
  expect read("{fifty}1900-01-01,1,A,1,supplement,e50").issues.size == 50
  expect read("{fifty}1900-01-01,1,A,1,supplement,e50\nnever,1,,1,,e50") fails Invalid {
    line: 53,
    reason: "there are over 50 editions",
  }
}

test "a Sunday's row that names no edition is sunday's, if Sundays are told" {
  rows = ["03,2,11,1,,", "03,2,11,2,,Sunday", "03,2,11,3,,Main", "04,9,1,1,, ", "3?,2,12,1,,"]
  text = csv_of(rows.map(row => " 1895-03-{row}"), edition_columns)
  expect read(text, tells_sundays: true).issues.map(it => (it.edition, it.line))
    == [("main", 4), ("sunday", 2), ("main", 5), ("main", 6)]
  expect read(text).issues.map(it => (it.edition, it.line))
    == [("main", 2), ("sunday", 3), ("main", 5), ("main", 6)]
}

test "the Sunday edition counts toward the 50, but a supplement alone makes none" {
  fifty = fifty_editions()
  expect read("{fifty}1900-01-07,1,A,1,supplement,", tells_sundays: true).issues.size == 50
  expect read("{fifty}1900-01-07,1,1,1,,", tells_sundays: true) fails Invalid { line: 52, .. }
}
