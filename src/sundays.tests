// With --sunday, rows that name no edition must get the answer that their true one would give.
// Whole reports come first, then papers whose dates tell the edition, and then those that mislead.
import time
import server/scenarios
import ./commands { output_for, result_for }
import ./days { date_of, is_sunday }
import ./filings {
  Damages, Filed, InnerSunday, Place, Title, damaged, filed_under, rows_of, spring, two_series,
}
import ./papers {
  Numbering, Paper, Scan, csv_of, edition_columns, headlines, run_of, series_of, six_days,
}
import ./series { Series }

test "a Sunday paper with its own numbers is checked apart" with scenarios {
  listing = """
    date,volume,issue,page
    1895-03-03,2,11,1
    1895-03-04,20,301,1
    1895-03-05,20,302,1
    1895-03-06,20,303,1
    1895-03-07,20,304,1
    1895-03-08,20,305,1
    1895-03-09,20,306,1
    1895-03-10,2,12,1
    1895-03-11,20,307,1
    1895-03-12,20,308,1
    1895-03-14,20,310,1
    1895-03-15,20,311,1
    1895-03-16,20,312,1
    1895-03-18,20,313,1
    1895-03-19,20,314,1
    1895-03-20,20,315,1
    1895-03-21,20,316,1
    1895-03-22,20,317,1
    1895-03-23,20,318,1
    1895-03-24,2,14,1
    1895-03-25,20,319,1
    1895-03-26,20,320,1
    1895-03-27,20,321,1
    1895-03-28,20,322,1
    1895-03-29,20,323,1
    1895-03-30,20,324,1
    1895-03-31,2,15,1
    1895-04-07,2,16,1
    1895-04-14,2,17,1
    """
  expect output_for(listing, "--sunday listing.csv") == """
    29 regular issues and 0 supplements scanned, 2 issues lost.

    == main ==
    23 regular issues and 0 supplements scanned, 1 issue lost.

    Publishing days
      1895-03-04 to 1895-03-30  Mon Tue Wed Thu Fri Sat

    Numbering
      no regular new volume or restart was seen

    Gaps (1)
      1895-03-13  1 issue lost: vol. 20 no. 309 [likely]
          - vol. 20 no. 308 of Tue 1895-03-12 (line 11) is followed by vol. 20 no. 310 of Thu 1895-03-14 (line 12)
          - the paper (Mon Tue Wed Thu Fri Sat) was due on Wed 1895-03-13

    == sunday ==
    6 regular issues and 0 supplements scanned, 1 issue lost.

    Publishing days
      1895-03-03 to 1895-04-14  Sun

    Numbering
      no regular new volume or restart was seen

    Gaps (1)
      1895-03-17  1 issue lost: vol. 2 no. 13 [likely]
          - vol. 2 no. 12 of Sun 1895-03-10 (line 9) is followed by vol. 2 no. 14 of Sun 1895-03-24 (line 21)
          - the paper (Sun) was due on Sun 1895-03-17

    """
}

test "--csv gains the column, and a Sunday's supplement goes with its paper" with scenarios {
  listing = """
    date,volume,issue,page,kind
    1895-03-03,2,11,1,
    1895-03-04,20,301,1,
    1895-03-05,20,302,1,
    1895-03-06,20,303,1,
    1895-03-07,20,304,1,
    1895-03-08,20,305,1,
    1895-03-09,20,306,1,
    1895-03-10,,Comics,1,supplement
    1895-03-10,,Comics,3,supplement
    1895-03-10,2,12,1,
    1895-03-11,20,307,1,
    1895-03-12,20,308,1,
    1895-03-13,,Trade,1,supplement
    1895-03-13,,Trade,4,supplement
    1895-03-13,20,309,1,
    1895-03-14,20,310,1,
    1895-03-15,20,311,1,
    1895-03-16,20,312,1,
    1895-03-17,2,13,1,
    1895-03-18,20,313,1,
    1895-03-19,20,314,1,
    1895-03-20,20,315,1,
    1895-03-23,20,318,1,
    1895-03-24,2,14,1,
    1895-03-25,20,319,1,
    1895-03-26,20,320,1,
    1895-03-27,20,321,1,
    1895-03-28,20,322,1,
    1895-03-29,20,323,1,
    1895-03-30,20,324,1,
    1895-03-31,2,15,1,
    1895-04-07,2,16,1,
    1895-04-14,2,17,1,
    """
  expect output_for(listing, "--csv --sunday listing.csv") == """
    kind,date,confidence,lost,summary,evidence,edition
    gap,1895-03-21,likely,2,2 issues lost: vol. 20 no. 316 to 317,"vol. 20 no. 315 of Wed 1895-03-20 (line 23) is followed by vol. 20 no. 318 of Sat 1895-03-23 (line 24); the paper (Mon Tue Wed Thu Fri Sat) was due on Thu 1895-03-21, Fri 1895-03-22",main
    missing_pages,1895-03-13,likely,0,supplement Trade lacks pages 2-3,"the listing has pages 1, 4 (from line 14)",main
    missing_pages,1895-03-10,likely,0,supplement Comics lacks page 2,"the listing has pages 1, 3 (from line 9)",sunday

    """
}

test "a Sunday that shares the weekdays' count is in their series" with scenarios {
  listing = """
    date,volume,issue,page
    1895-03-04,7,101,1
    1895-03-05,7,102,1
    1895-03-06,7,103,1
    1895-03-07,7,104,1
    1895-03-08,7,105,1
    1895-03-09,7,106,1
    1895-03-10,7,107,1
    1895-03-11,7,108,1
    1895-03-12,7,109,1
    1895-03-13,7,110,1
    1895-03-14,7,111,1
    1895-03-15,7,112,1
    1895-03-16,7,113,1
    1895-03-18,7,115,1
    1895-03-19,7,116,1
    1895-03-20,7,117,1
    1895-03-21,7,118,1
    1895-03-22,7,119,1
    1895-03-23,7,120,1
    1895-03-24,7,121,1
    1895-03-25,7,122,1
    1895-03-26,7,123,1
    1895-03-27,7,124,1
    1895-03-28,7,125,1
    1895-03-29,7,126,1
    1895-03-30,7,127,1
    1895-03-31,7,128,1
    1895-04-01,7,129,1
    1895-04-02,7,130,1
    1895-04-03,7,131,1
    1895-04-04,7,132,1
    1895-04-05,7,133,1
    1895-04-06,7,134,1
    """
  expect output_for(listing, "--sunday --csv") == """
    kind,date,confidence,lost,summary,evidence,edition
    gap,1895-03-17,likely,1,1 issue lost: vol. 7 no. 114,vol. 7 no. 113 of Sat 1895-03-16 (line 14) is followed by vol. 7 no. 115 of Mon 1895-03-18 (line 15); the paper (Mon Tue Wed Thu Fri Sat Sun) was due on Sun 1895-03-17,main + sunday

    """
}

test "a blank Sunday is of the edition that others name sunday" with scenarios {
  listing = """
    date,volume,issue,page,edition
    1895-03-03,2,11,1,Sunday
    1895-03-03,9,801,1,german
    1895-03-04,20,301,1,
    1895-03-05,20,302,1,
    1895-03-06,20,303,1,
    1895-03-07,20,304,1,
    1895-03-08,20,305,1,
    1895-03-09,20,306,1,
    1895-03-10,2,12,1,Sunday
    1895-03-10,9,802,1,german
    1895-03-11,20,307,1,
    1895-03-12,20,308,1,
    1895-03-13,20,309,1,
    1895-03-14,20,310,1,
    1895-03-15,20,311,1,
    1895-03-16,20,312,1,
    1895-03-17,2,13,1,
    1895-03-17,9,803,1,german
    1895-03-18,20,313,1,
    1895-03-19,20,314,1,
    1895-03-20,20,315,1,
    1895-03-21,20,316,1,
    1895-03-22,20,317,1,
    1895-03-23,20,318,1,
    1895-03-24,2,14,1,{" "}
    1895-03-24,9,804,1,german
    1895-03-25,20,319,1,
    1895-03-26,20,320,1,
    1895-03-27,20,321,1,
    1895-03-28,20,322,1,
    1895-03-29,20,323,1,
    1895-03-30,20,324,1,
    1895-03-31,9,805,1,german
    1895-04-07,2,16,1,
    1895-04-14,2,17,1,
    """
  expect output_for(listing, "--sunday listing.csv") == """
    35 regular issues and 0 supplements scanned, 1 issue lost.

    == main ==
    24 regular issues and 0 supplements scanned, 0 issues lost.

    Publishing days
      1895-03-04 to 1895-03-30  Mon Tue Wed Thu Fri Sat

    Numbering
      no regular new volume or restart was seen

    == sunday ==
    6 regular issues and 0 supplements scanned, 1 issue lost.

    Publishing days
      1895-03-03 to 1895-04-14  Sun

    Numbering
      no regular new volume or restart was seen

    Gaps (1)
      1895-03-31  1 issue lost: vol. 2 no. 15 [likely]
          - vol. 2 no. 14 of Sun 1895-03-24 (line 26) is followed by vol. 2 no. 16 of Sun 1895-04-07 (line 35)
          - the paper (Sun) was due on Sun 1895-03-31
          - german was scanned on 1 of those days

    == german ==
    5 regular issues and 0 supplements scanned, 0 issues lost.

    Publishing days
      1895-03-03 to 1895-03-31  Sun

    Numbering
      no regular new volume or restart was seen

    """
}

test "a Sunday that names main keeps it" with scenarios {
  listing = """
    date,volume,issue,page,edition
    1895-03-03,2,11,1,Main
    1895-03-10,2,12,1,Main
    1895-03-17,2,13,1,Main
    1895-03-31,2,15,1,Main
    1895-04-07,2,16,1,Main
    1895-04-14,2,17,1,Main
    """
  expect output_for(listing, "--sunday --csv listing.csv") == """
    kind,date,confidence,lost,summary,evidence,edition
    gap,1895-03-24,likely,1,1 issue lost: vol. 2 no. 14,vol. 2 no. 13 of Sun 1895-03-17 (line 4) is followed by vol. 2 no. 15 of Sun 1895-03-31 (line 5); the paper (Sun) was due on Sun 1895-03-24,main

    """
}

test "a Sunday supplement alone makes no edition" with scenarios {
  listing = """
    date,volume,issue,page,kind
    1895-03-04,20,301,1,
    1895-03-05,20,302,1,
    1895-03-06,20,303,1,
    1895-03-07,20,304,1,
    1895-03-08,20,305,1,
    1895-03-09,20,306,1,
    1895-03-11,20,307,1,
    1895-03-12,20,308,1,
    1895-03-14,20,310,1,
    1895-03-15,20,311,1,
    1895-03-16,20,312,1,
    1895-03-18,20,313,1,
    1895-03-19,20,314,1,
    1895-03-20,20,315,1,
    1895-03-21,20,316,1,
    1895-03-22,20,317,1,
    1895-03-23,20,318,1,
    1895-03-24,,Almanac,1,supplement
    1895-03-25,20,319,1,
    1895-03-26,20,320,1,
    1895-03-27,20,321,1,
    1895-03-28,20,322,1,
    1895-03-29,20,323,1,
    1895-03-30,20,324,1,
    """
  expect output_for(listing, "--sunday listing.csv") == """
    23 regular issues and 1 supplement scanned, 1 issue lost.

    Publishing days
      1895-03-04 to 1895-03-30  Mon Tue Wed Thu Fri Sat

    Numbering
      no regular new volume or restart was seen

    Gaps (1)
      1895-03-13  1 issue lost: vol. 20 no. 309 [likely]
          - vol. 20 no. 308 of Tue 1895-03-12 (line 9) is followed by vol. 20 no. 310 of Thu 1895-03-14 (line 10)
          - the paper (Mon Tue Wed Thu Fri Sat) was due on Wed 1895-03-13

    """
}

test "a Sunday that makes a 51st edition is refused" with scenarios {
  named: List<Text> = List.filled_by(49, n => "1895-03-04,1,1,1,,e{n + 1}")
  listing = csv_of(named + ["1895-03-04,1,1,1,,", "1895-03-10,1,1,1,,"], edition_columns)
  ran = result_for(listing, "--sunday listing.csv")
  expect ran.exit_code == 2 and ran.stdout == "" and ran.stderr.contains("editions")
  expect result_for(listing, "listing.csv").exit_code == 0
}

test "without --sunday, the Sundays fit nowhere" with scenarios {
  listing = """
    date,volume,issue,page
    1895-03-04,20,301,1
    1895-03-05,20,302,1
    1895-03-06,20,303,1
    1895-03-07,20,304,1
    1895-03-08,20,305,1
    1895-03-09,20,306,1
    1895-03-10,2,12,1
    1895-03-11,20,307,1
    1895-03-12,20,308,1
    1895-03-14,20,310,1
    1895-03-15,20,311,1
    1895-03-16,20,312,1
    1895-03-17,2,13,1
    1895-03-18,20,313,1
    1895-03-19,20,314,1
    1895-03-20,20,315,1
    1895-03-21,20,316,1
    1895-03-22,20,317,1
    1895-03-23,20,318,1
    1895-03-25,20,319,1
    1895-03-26,20,320,1
    1895-03-27,20,321,1
    1895-03-28,20,322,1
    1895-03-29,20,323,1
    1895-03-30,20,324,1
    """
  expect output_for(listing, "--csv listing.csv") == """
    kind,date,confidence,lost,summary,evidence
    "gap","1895-03-13","likely","1","1 issue lost: vol. 20 no. 309","vol. 20 no. 308 of Tue 1895-03-12 (line 10) is followed by vol. 20 no. 310 of Thu 1895-03-14 (line 11); the paper (Mon Tue Wed Thu Fri Sat) was due on Wed 1895-03-13"
    "unplaced","1895-03-10","possible","0","vol. 2 no. 12 fits nowhere in the sequence","Sun 1895-03-10 (line 8) isn't a publishing day; by its date it comes after vol. 20 no. 306 of Sat 1895-03-09 (line 7); by its date it comes before vol. 20 no. 307 of Mon 1895-03-11 (line 9)"
    "unplaced","1895-03-17","possible","0","vol. 2 no. 13 fits nowhere in the sequence","Sun 1895-03-17 (line 14) isn't a publishing day; by its date it comes after vol. 20 no. 312 of Sat 1895-03-16 (line 13); by its date it comes before vol. 20 no. 313 of Mon 1895-03-18 (line 15)"

    """
}

test "issues that are misdated onto or off a Sunday, or undated, are put back" with scenarios {
  var paper = Paper(run_of(six_days, "1895-01-01", "1895-03-31"))
  paper.slip("1895", "1896", numbers: 3000, volumes: 19)
  paper.scans.append(Paper(run_of("Sun", "1895-01-01", "1895-03-31")).scans)
  paper.scans.sort_by(scan => scan.date[..])
  paper.on("1895-02-13").date = "1895-02-03"
  paper.on("1895-02-17").date = "1895-02-??"
  paper.on("1895-03-10").date = "1895-03-19"
  expect output_for(paper.front_pages().csv(), "--sunday listing.csv") == """
    90 regular issues and 0 supplements scanned, 0 issues lost.

    == main ==
    77 regular issues and 0 supplements scanned, 0 issues lost.

    Publishing days
      1895-01-01 to 1895-03-30  Mon Tue Wed Thu Fri Sat

    Numbering
      no regular new volume or restart was seen

    Doubtful dates (1)
      1895-02-03  vol. 20 no. 3038 should be dated 1895-02-13 [likely]
          - Sun 1895-02-03 (line 45) isn't a publishing day
          - by its number it comes after vol. 20 no. 3037 of Tue 1895-02-12 (line 44)
          - by its number it comes before vol. 20 no. 3039 of Thu 1895-02-14 (line 46)
          - Wed 1895-02-13 is a publishing day with no other issue
          - the two dates are one keystroke apart

    == sunday ==
    13 regular issues and 0 supplements scanned, 0 issues lost.

    Publishing days
      1895-01-06 to 1895-03-31  Sun

    Numbering
      no regular new volume or restart was seen

    Doubtful dates (2)
      1895-02-??  vol. 1 no. 7 should be dated 1895-02-17 [likely]
          - "1895-02-??" (line 49) isn't a date
          - by its number it comes after vol. 1 no. 6 of Sun 1895-02-10 (line 42)
          - by its number it comes before vol. 1 no. 8 of Sun 1895-02-24 (line 56)
          - Sun 1895-02-17 is a publishing day with no other issue
          - the two dates differ in only the year, the month or the day
      1895-03-19  vol. 1 no. 10 should be dated 1895-03-10 [likely]
          - Tue 1895-03-19 (line 70) isn't a publishing day
          - by its number it comes after vol. 1 no. 9 of Sun 1895-03-03 (line 63)
          - by its number it comes before vol. 1 no. 11 of Sun 1895-03-17 (line 77)
          - Sun 1895-03-10 is a publishing day with no other issue
          - the two dates are one keystroke apart

    """
}

test "dates that are mistyped onto Sundays make no Sunday series" with scenarios {
  var paper = Paper(run_of(six_days, "1900-01-01", "1900-12-31"))
  paper.on("1900-02-14").date = "1900-02-04"
  paper.on("1900-06-13").date = "1900-06-03"
  paper.on("1900-10-17").date = "1900-10-07"
  expect output_for(paper.front_pages().csv(), "--sunday listing.csv") == """
    313 regular issues and 0 supplements scanned, 0 issues lost.

    Publishing days
      1900-01-01 to 1900-12-31  Mon Tue Wed Thu Fri Sat

    Numbering
      no regular new volume or restart was seen

    Doubtful dates (3)
      1900-02-04  vol. 1 no. 39 should be dated 1900-02-14 [likely]
          - Sun 1900-02-04 (line 40) isn't a publishing day
          - by its number it comes after vol. 1 no. 38 of Tue 1900-02-13 (line 39)
          - by its number it comes before vol. 1 no. 40 of Thu 1900-02-15 (line 41)
          - Wed 1900-02-14 is a publishing day with no other issue
          - the two dates are one keystroke apart
      1900-06-03  vol. 1 no. 141 should be dated 1900-06-13 [likely]
          - Sun 1900-06-03 (line 142) isn't a publishing day
          - by its number it comes after vol. 1 no. 140 of Tue 1900-06-12 (line 141)
          - by its number it comes before vol. 1 no. 142 of Thu 1900-06-14 (line 143)
          - Wed 1900-06-13 is a publishing day with no other issue
          - the two dates are one keystroke apart
      1900-10-07  vol. 1 no. 249 should be dated 1900-10-17 [likely]
          - Sun 1900-10-07 (line 250) isn't a publishing day
          - by its number it comes after vol. 1 no. 248 of Tue 1900-10-16 (line 249)
          - by its number it comes before vol. 1 no. 250 of Thu 1900-10-18 (line 251)
          - Wed 1900-10-17 is a publishing day with no other issue
          - the two dates are one keystroke apart

    """
}

// What a cataloger would fill a blank with, going by a calendar.
fn filled_in(date: Str) -> Str {
  if time.Date.parse(date)?.weekday() == 7 { "sunday" } else { "main" }
}

// Whether a date is real, and is a Sunday just if the true one is.
fn tells_weekday(date: Str) -> Bool {
  time.Date.parse(date) is not none and filled_in(date) == filled_in("1900{date[4..]}")
}

test "telling Sundays is like filling in the blank cells by hand" (
  damages: Damages,
  supplements: List<(Place, Title)>,
  blanks: Set<Title>,
  exceptions: Set<Place>,
) {
  filed = damaged(damages, supplements)
  var listed = List<Text>(), by_hand = List<Text>()
  for at, it in filed {
    // A date that misleads about Sunday can be overruled, which another test draws.
    is_blank =
      blanks.has(it.title()) != exceptions.any(place => place == at) and tells_weekday(it.scan.date)
    paper = Paper { scans: [it.scan] }
    listed.append(paper.rows_as(if is_blank { "" } else { it.edition }))
    by_hand.append(paper.rows_as(if is_blank { filled_in(it.scan.date) } else { it.edition }))
  }

  expect series_of(listed, tells_sundays: true) == series_of(by_hand)
}

// Six days a week, and a Sunday paper with its own numbers.
fn with_sundays() -> Paper {
  Paper { scans: spring().filter(it => it.edition != "evening").map(it => it.scan) }
}

fn counts(paper: Paper) -> List<(Text, Int, Int, Int)> {
  series_of(paper.rows_as(""), tells_sundays: true).map(it => {
    (it.name, it.survey.issue_count, it.survey.supplement_count, it.survey.lost_count())
  })
}

type Weekday = Int where 1 <= it <= 82

test "with Sundays told, each scan is counted once, and each loss in its own series" (
  lost_weekday: Weekday,
  lost_sunday: InnerSunday,
  on_weekdays: Set<Weekday>,
  on_sundays: Set<InnerSunday>,
) {
  var paper = with_sundays()
  for place in on_weekdays.map(it => Int(it)) + on_sundays.map(week => 84 + week) {
    paper.scans.push(Scan { ..paper.scans[place], kind: "supplement" })
  }

  for place in [lost_weekday, 84 + lost_sunday] { paper.scans[place].pages = [] }
  expect counts(paper) == [("main", 83, on_weekdays.size, 1), ("sunday", 10, on_sundays.size, 1)]
}

test "a Sunday supplement with no Sunday edition goes with the first series that lists its date" {
  rows = two_series + ["1900-01-07,7,49,1,,weekly", "1900-01-07,,Art,1,supplement,"]
  expect series_of(rows, tells_sundays: true).map(it => (it.name, Int(it.survey.supplement_count)))
    == [("daily", 0), ("weekly", 1)]
}

test "an issue that's misdated onto or off a Sunday is put back in its own series" {
  var paper = with_sundays()
  paper.on("1900-04-08").date = "1900-04-0?"
  paper.on("1900-04-02").date = "1900-04-22"
  expect headlines(series_of(paper.rows_as(""), tells_sundays: true)) == [
    "main: 1900-04-22 vol. 41 no. 725 should be dated 1900-04-02",
    "sunday: 1900-04-0? vol. 1 no. 6 should be dated 1900-04-08",
  ]
}

test "a misdated Sunday is put back if it shares the weekdays' count" {
  var paper = Paper(run_of("{six_days} Sun", "1900-03-05", "1900-06-09"))
  paper.on("1900-04-08").date = "1900-04-0?"
  paper.on("1900-04-02").date = "1900-04-22"
  expect counts(paper) == [("main + sunday", 97, 0, 0)]
}

type Editions = both | weekdays_only | sundays_only

// Some months of weekdays and Sundays, with a count each. The weekdays' numbers are all the higher.
fn two_counts(editions: Editions = :both, numbering: Numbering = :restarting) -> List<Filed> {
  var weekdays = Paper(run_of(six_days, "1900-01-01", "1900-06-30"), :continuous)
  weekdays.slip("1900", "1901", numbers: 3000, volumes: 19)
  sundays = Paper(run_of("Sun", "1899-09-01", "1900-06-30"), numbering)
  if numbering is :no_volumes { weekdays = weekdays.without_volumes() }
  match editions {
    :both => filed_under("main", weekdays) + filed_under("sunday", sundays)
    :weekdays_only => filed_under("main", weekdays)
    :sundays_only => filed_under("sunday", sundays)
  }
}

fn as_told(all: [Filed]) -> List<Series> {
  series_of(Paper { scans: all.map(it => it.scan) }.rows_as(""), tells_sundays: true)
}

fn as_named(all: [Filed]) -> List<Series> { series_of(rows_of(all)) }

type Mistake = in_month(choice: u8) | next_year | wrong_century | no_day | blank
type Extent = whole_issue | one_page | with_supplement | with_unnumbered_pages

// A real date is always on the other edition's side of Sunday.
fn Mistake.typed_for(self, date: Str) -> Text? {
  typed: Text = match self {
    :in_month(choice) => {
      others =
        run_of(if is_sunday(date) { six_days } else { "Sun" }, "{date[..8]}01", "{date[..8]}28")
      "{date_of(others[choice % others.size])}"
    }
    :next_year => "1901{date[4..]}"
    :wrong_century => "10{date[2..]}"
    :no_day => return "{date[..8]}??"
    :blank => return ""
  }

  if is_sunday(typed) == is_sunday(date) { none } else { typed }
}

fn misdate(edit all: List<Filed>, at: Int, date: Str, extent: Extent) {
  Filed { scan, edition } = copy all[at]
  if extent is not :one_page { all[at].scan.date = date }
  if extent is :whole_issue { return }
  all[at].scan.pages = [1, 2, 3]
  all.push(Filed {
    edition,
    scan: Scan {
      ..scan,
      date,
      pages: [4],
      number: if extent is :with_unnumbered_pages { none } else { scan.number },
      kind: if extent is :with_supplement { "supplement" } else { "" },
    },
  })
}

test "whichever dates are wrong, the answer is that of the rows under their true editions" (
  editions: Editions,
  numbering: Numbering,
  mistakes: [(u8, Mistake, Extent); 3],
  lost: u8,
) {
  var all = two_counts(editions, numbering)
  size = all.size
  var taken: List<Int> = [lost % size], typed = Set<Text>()
  all[lost % size].scan.pages = []
  for (place, mistake, extent) in mistakes {
    at = place % size

    // Two mistakes side by side, or under one date, can be beyond any series to read.
    if taken.any(other => (other - at).abs() <= 1) { continue }
    date = mistake.typed_for(all[at].scan.date) else continue
    if not typed.add(date) { continue }
    taken.push(at)

    // With no volume, a supplement under another issue's true date could as well be that one's.
    is_rivaled = numbering is :no_volumes and all.any(it => it.scan.date == date)
    misdate(
      edit all,
      at,
      date,
      if extent is :with_supplement and is_rivaled { :whole_issue } else { extent },
    )
  }

  expect as_told(all) == as_named(all)
}

type Month = Int where 1 <= it <= 12

test "with true dates nothing is refiled, though the daily has lost the Sunday paper's numbers" (
  has_volumes: Bool,
  from: Month,
  months: Month,
  sundays_from: Month,
) {
  numbering: Numbering = if has_volumes { :restarting } else { :no_volumes }
  var daily = Paper(run_of(six_days, "1900-01-01", "1902-12-31"), numbering).front_pages()
  var sundays = Paper(run_of("Sun", "1900-01-01", "1901-12-31"), numbering).front_pages()
  daily.lose("1900-{from.zero_pad(2)}-05", "1901-{months.zero_pad(2)}-20")
  sundays.lose("1900", "1900-{sundays_from.zero_pad(2)}")
  all = filed_under("main", daily) + filed_under("sunday", sundays)
  expect as_told(all) == as_named(all)
}

// A daily and a Sunday paper with one volume, so that only their dates tell them apart.
fn alike_papers() -> Paper {
  weekdays = Paper(run_of(six_days, "1900-01-01", "1900-06-30"))
  Paper { scans: weekdays.scans + Paper(run_of("Sun", "1900-01-01", "1900-06-30")).scans }
}

fn lost_counts(rows: [Text]) -> List<Int> {
  series_of(rows, tells_sundays: true).map(it => it.survey.lost_count())
}

test "a misdated issue that both series could take stays where its date puts it" {
  var undated = alike_papers()
  undated.lose("1900-01-08")
  var dated = copy undated
  undated.on("1900-02-18").date = ""
  expect lost_counts(undated.rows_as("")) == [0, 1]

  dated.on("1900-02-18").date = "1900-01-28"
  expect lost_counts(dated.rows_as("")) == [1, 0]
}

test "a misdated issue keeps the edition that it names" {
  var paper = alike_papers()
  misdated = Paper { scans: [Scan { ..paper.on("1900-03-14"), date: "1900-03-04" }] }
  paper.lose("1900-03-14")
  expect lost_counts(paper.rows_as("") + misdated.rows_as("")) == [0, 0]
  expect lost_counts(paper.rows_as("") + misdated.rows_as("sunday")) == [1, 0]
}

// The next two hold README.md's limits to what the program does. Both answers are wrong, so drop
// the test and its limit if one is mended.
fn yearly_papers() -> Paper {
  weekdays = Paper(run_of(six_days, "1900-01-01", "1902-12-31"), :no_volumes)
  sundays = Paper(run_of("Sun", "1900-01-01", "1902-12-31"), :no_volumes)
  Paper { scans: weekdays.scans + sundays.scans }
}

test "limit: with no volumes, a truly dated Sunday can go to the daily, and hide nine losses" {
  var paper = yearly_papers().front_pages()
  paper.lose("1900-01-01")
  paper.scans.retain(it => not (is_sunday(it.date) and "1900-01-14" <= it.date <= "1900-03-11"))
  expect headlines(series_of(paper.rows_as(""), tells_sundays: true))
    == ["main: 1900-01-07 no. 1 should be dated 1900-01-01"]
}

test "limit: with no volumes, a page mistyped onto a Sunday before the listing can be missing" {
  var paper = yearly_papers()
  paper.on("1900-12-31").pages = [1, 3, 4]
  paper.scans.push(Scan { ..paper.on("1900-12-31"), date: "1899-12-31", pages: [2] })
  expect headlines(series_of(paper.rows_as(""), tells_sundays: true))
    .has("main: 1900-12-31 no. 313 lacks page 2")
}
