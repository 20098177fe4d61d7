// Whole reports for --sunday, through the real main.
import server/scenarios
import ./commands { output_for, result_for }
import ./papers { Paper, csv_of, edition_columns, run_of, six_days }

test "a Sunday paper with its own numbers is checked apart" with scenarios {
  listing = """
    date,volume,issue,page
    1895-03-03,2,11,1
    1895-03-04,20,301,1
    1895-03-05,20,302,1
    1895-03-06,20,303,1
    1895-03-07,20,304,1
    1895-03-08,20,305,1
    1895-03-09,20,306,1
    1895-03-10,2,12,1
    1895-03-11,20,307,1
    1895-03-12,20,308,1
    1895-03-14,20,310,1
    1895-03-15,20,311,1
    1895-03-16,20,312,1
    1895-03-18,20,313,1
    1895-03-19,20,314,1
    1895-03-20,20,315,1
    1895-03-21,20,316,1
    1895-03-22,20,317,1
    1895-03-23,20,318,1
    1895-03-24,2,14,1
    1895-03-25,20,319,1
    1895-03-26,20,320,1
    1895-03-27,20,321,1
    1895-03-28,20,322,1
    1895-03-29,20,323,1
    1895-03-30,20,324,1
    1895-03-31,2,15,1
    1895-04-07,2,16,1
    1895-04-14,2,17,1
    """
  expect output_for(listing, "--sunday listing.csv") == """
    29 regular issues and 0 supplements scanned, 2 issues lost.

    == main ==
    23 regular issues and 0 supplements scanned, 1 issue lost.

    Publishing days
      1895-03-04 to 1895-03-30  Mon Tue Wed Thu Fri Sat

    Numbering
      no regular new volume or restart was seen

    Gaps (1)
      1895-03-13  1 issue lost: vol. 20 no. 309 [likely]
          - vol. 20 no. 308 of Tue 1895-03-12 (line 11) is followed by vol. 20 no. 310 of Thu 1895-03-14 (line 12)
          - the paper (Mon Tue Wed Thu Fri Sat) was due on Wed 1895-03-13

    == sunday ==
    6 regular issues and 0 supplements scanned, 1 issue lost.

    Publishing days
      1895-03-03 to 1895-04-14  Sun

    Numbering
      no regular new volume or restart was seen

    Gaps (1)
      1895-03-17  1 issue lost: vol. 2 no. 13 [likely]
          - vol. 2 no. 12 of Sun 1895-03-10 (line 9) is followed by vol. 2 no. 14 of Sun 1895-03-24 (line 21)
          - the paper (Sun) was due on Sun 1895-03-17

    """
}

test "--csv gains the column, and a Sunday's supplement goes with its paper" with scenarios {
  listing = """
    date,volume,issue,page,kind
    1895-03-03,2,11,1,
    1895-03-04,20,301,1,
    1895-03-05,20,302,1,
    1895-03-06,20,303,1,
    1895-03-07,20,304,1,
    1895-03-08,20,305,1,
    1895-03-09,20,306,1,
    1895-03-10,,Comics,1,supplement
    1895-03-10,,Comics,3,supplement
    1895-03-10,2,12,1,
    1895-03-11,20,307,1,
    1895-03-12,20,308,1,
    1895-03-13,,Trade,1,supplement
    1895-03-13,,Trade,4,supplement
    1895-03-13,20,309,1,
    1895-03-14,20,310,1,
    1895-03-15,20,311,1,
    1895-03-16,20,312,1,
    1895-03-17,2,13,1,
    1895-03-18,20,313,1,
    1895-03-19,20,314,1,
    1895-03-20,20,315,1,
    1895-03-23,20,318,1,
    1895-03-24,2,14,1,
    1895-03-25,20,319,1,
    1895-03-26,20,320,1,
    1895-03-27,20,321,1,
    1895-03-28,20,322,1,
    1895-03-29,20,323,1,
    1895-03-30,20,324,1,
    1895-03-31,2,15,1,
    1895-04-07,2,16,1,
    1895-04-14,2,17,1,
    """
  expect output_for(listing, "--csv --sunday listing.csv") == """
    kind,date,confidence,lost,summary,evidence,edition
    gap,1895-03-21,likely,2,2 issues lost: vol. 20 no. 316 to 317,"vol. 20 no. 315 of Wed 1895-03-20 (line 23) is followed by vol. 20 no. 318 of Sat 1895-03-23 (line 24); the paper (Mon Tue Wed Thu Fri Sat) was due on Thu 1895-03-21, Fri 1895-03-22",main
    missing_pages,1895-03-13,likely,0,supplement Trade lacks pages 2-3,"the listing has pages 1, 4 (from line 14)",main
    missing_pages,1895-03-10,likely,0,supplement Comics lacks page 2,"the listing has pages 1, 3 (from line 9)",sunday

    """
}

test "a Sunday that shares the weekdays' count is in their series" with scenarios {
  listing = """
    date,volume,issue,page
    1895-03-04,7,101,1
    1895-03-05,7,102,1
    1895-03-06,7,103,1
    1895-03-07,7,104,1
    1895-03-08,7,105,1
    1895-03-09,7,106,1
    1895-03-10,7,107,1
    1895-03-11,7,108,1
    1895-03-12,7,109,1
    1895-03-13,7,110,1
    1895-03-14,7,111,1
    1895-03-15,7,112,1
    1895-03-16,7,113,1
    1895-03-18,7,115,1
    1895-03-19,7,116,1
    1895-03-20,7,117,1
    1895-03-21,7,118,1
    1895-03-22,7,119,1
    1895-03-23,7,120,1
    1895-03-24,7,121,1
    1895-03-25,7,122,1
    1895-03-26,7,123,1
    1895-03-27,7,124,1
    1895-03-28,7,125,1
    1895-03-29,7,126,1
    1895-03-30,7,127,1
    1895-03-31,7,128,1
    1895-04-01,7,129,1
    1895-04-02,7,130,1
    1895-04-03,7,131,1
    1895-04-04,7,132,1
    1895-04-05,7,133,1
    1895-04-06,7,134,1
    """
  expect output_for(listing, "--sunday --csv") == """
    kind,date,confidence,lost,summary,evidence,edition
    gap,1895-03-17,likely,1,1 issue lost: vol. 7 no. 114,vol. 7 no. 113 of Sat 1895-03-16 (line 14) is followed by vol. 7 no. 115 of Mon 1895-03-18 (line 15); the paper (Mon Tue Wed Thu Fri Sat Sun) was due on Sun 1895-03-17,main + sunday

    """
}

test "a blank Sunday is of the edition that others name sunday" with scenarios {
  listing = """
    date,volume,issue,page,edition
    1895-03-03,2,11,1,Sunday
    1895-03-03,9,801,1,german
    1895-03-04,20,301,1,
    1895-03-05,20,302,1,
    1895-03-06,20,303,1,
    1895-03-07,20,304,1,
    1895-03-08,20,305,1,
    1895-03-09,20,306,1,
    1895-03-10,2,12,1,Sunday
    1895-03-10,9,802,1,german
    1895-03-11,20,307,1,
    1895-03-12,20,308,1,
    1895-03-13,20,309,1,
    1895-03-14,20,310,1,
    1895-03-15,20,311,1,
    1895-03-16,20,312,1,
    1895-03-17,2,13,1,
    1895-03-17,9,803,1,german
    1895-03-18,20,313,1,
    1895-03-19,20,314,1,
    1895-03-20,20,315,1,
    1895-03-21,20,316,1,
    1895-03-22,20,317,1,
    1895-03-23,20,318,1,
    1895-03-24,2,14,1,{" "}
    1895-03-24,9,804,1,german
    1895-03-25,20,319,1,
    1895-03-26,20,320,1,
    1895-03-27,20,321,1,
    1895-03-28,20,322,1,
    1895-03-29,20,323,1,
    1895-03-30,20,324,1,
    1895-03-31,9,805,1,german
    1895-04-07,2,16,1,
    1895-04-14,2,17,1,
    """
  expect output_for(listing, "--sunday listing.csv") == """
    35 regular issues and 0 supplements scanned, 1 issue lost.

    == main ==
    24 regular issues and 0 supplements scanned, 0 issues lost.

    Publishing days
      1895-03-04 to 1895-03-30  Mon Tue Wed Thu Fri Sat

    Numbering
      no regular new volume or restart was seen

    == sunday ==
    6 regular issues and 0 supplements scanned, 1 issue lost.

    Publishing days
      1895-03-03 to 1895-04-14  Sun

    Numbering
      no regular new volume or restart was seen

    Gaps (1)
      1895-03-31  1 issue lost: vol. 2 no. 15 [likely]
          - vol. 2 no. 14 of Sun 1895-03-24 (line 26) is followed by vol. 2 no. 16 of Sun 1895-04-07 (line 35)
          - the paper (Sun) was due on Sun 1895-03-31
          - german was scanned on 1 of those days

    == german ==
    5 regular issues and 0 supplements scanned, 0 issues lost.

    Publishing days
      1895-03-03 to 1895-03-31  Sun

    Numbering
      no regular new volume or restart was seen

    """
}

test "a Sunday that names main keeps it" with scenarios {
  listing = """
    date,volume,issue,page,edition
    1895-03-03,2,11,1,Main
    1895-03-10,2,12,1,Main
    1895-03-17,2,13,1,Main
    1895-03-31,2,15,1,Main
    1895-04-07,2,16,1,Main
    1895-04-14,2,17,1,Main
    """
  expect output_for(listing, "--sunday --csv listing.csv") == """
    kind,date,confidence,lost,summary,evidence,edition
    gap,1895-03-24,likely,1,1 issue lost: vol. 2 no. 14,vol. 2 no. 13 of Sun 1895-03-17 (line 4) is followed by vol. 2 no. 15 of Sun 1895-03-31 (line 5); the paper (Sun) was due on Sun 1895-03-24,main

    """
}

test "a Sunday supplement alone makes no edition" with scenarios {
  listing = """
    date,volume,issue,page,kind
    1895-03-04,20,301,1,
    1895-03-05,20,302,1,
    1895-03-06,20,303,1,
    1895-03-07,20,304,1,
    1895-03-08,20,305,1,
    1895-03-09,20,306,1,
    1895-03-11,20,307,1,
    1895-03-12,20,308,1,
    1895-03-14,20,310,1,
    1895-03-15,20,311,1,
    1895-03-16,20,312,1,
    1895-03-18,20,313,1,
    1895-03-19,20,314,1,
    1895-03-20,20,315,1,
    1895-03-21,20,316,1,
    1895-03-22,20,317,1,
    1895-03-23,20,318,1,
    1895-03-24,,Almanac,1,supplement
    1895-03-25,20,319,1,
    1895-03-26,20,320,1,
    1895-03-27,20,321,1,
    1895-03-28,20,322,1,
    1895-03-29,20,323,1,
    1895-03-30,20,324,1,
    """
  expect output_for(listing, "--sunday listing.csv") == """
    23 regular issues and 1 supplement scanned, 1 issue lost.

    Publishing days
      1895-03-04 to 1895-03-30  Mon Tue Wed Thu Fri Sat

    Numbering
      no regular new volume or restart was seen

    Gaps (1)
      1895-03-13  1 issue lost: vol. 20 no. 309 [likely]
          - vol. 20 no. 308 of Tue 1895-03-12 (line 9) is followed by vol. 20 no. 310 of Thu 1895-03-14 (line 10)
          - the paper (Mon Tue Wed Thu Fri Sat) was due on Wed 1895-03-13

    """
}

test "a Sunday that makes a 51st edition is refused" with scenarios {
  named: List<Text> = List.filled_by(49, n => "1895-03-04,1,1,1,,e{n + 1}")
  listing = csv_of(named + ["1895-03-04,1,1,1,,", "1895-03-10,1,1,1,,"], edition_columns)
  ran = result_for(listing, "--sunday listing.csv")
  expect ran.exit_code == 2 and ran.stdout == "" and ran.stderr.contains("editions")
  expect result_for(listing, "listing.csv").exit_code == 0
}

test "without --sunday, the Sundays fit nowhere" with scenarios {
  listing = """
    date,volume,issue,page
    1895-03-04,20,301,1
    1895-03-05,20,302,1
    1895-03-06,20,303,1
    1895-03-07,20,304,1
    1895-03-08,20,305,1
    1895-03-09,20,306,1
    1895-03-10,2,12,1
    1895-03-11,20,307,1
    1895-03-12,20,308,1
    1895-03-14,20,310,1
    1895-03-15,20,311,1
    1895-03-16,20,312,1
    1895-03-17,2,13,1
    1895-03-18,20,313,1
    1895-03-19,20,314,1
    1895-03-20,20,315,1
    1895-03-21,20,316,1
    1895-03-22,20,317,1
    1895-03-23,20,318,1
    1895-03-25,20,319,1
    1895-03-26,20,320,1
    1895-03-27,20,321,1
    1895-03-28,20,322,1
    1895-03-29,20,323,1
    1895-03-30,20,324,1
    """
  expect output_for(listing, "--csv listing.csv") == """
    kind,date,confidence,lost,summary,evidence
    "gap","1895-03-13","likely","1","1 issue lost: vol. 20 no. 309","vol. 20 no. 308 of Tue 1895-03-12 (line 10) is followed by vol. 20 no. 310 of Thu 1895-03-14 (line 11); the paper (Mon Tue Wed Thu Fri Sat) was due on Wed 1895-03-13"
    "unplaced","1895-03-10","possible","0","vol. 2 no. 12 fits nowhere in the sequence","Sun 1895-03-10 (line 8) isn't a publishing day; by its date it comes after vol. 20 no. 306 of Sat 1895-03-09 (line 7); by its date it comes before vol. 20 no. 307 of Mon 1895-03-11 (line 9)"
    "unplaced","1895-03-17","possible","0","vol. 2 no. 13 fits nowhere in the sequence","Sun 1895-03-17 (line 14) isn't a publishing day; by its date it comes after vol. 20 no. 312 of Sat 1895-03-16 (line 13); by its date it comes before vol. 20 no. 313 of Mon 1895-03-18 (line 15)"

    """
}

test "issues that are misdated onto or off a Sunday, or undated, are put back" with scenarios {
  var paper = Paper(run_of(six_days, "1895-01-01", "1895-03-31"))
  paper.slip("1895", "1896", numbers: 3000, volumes: 19)
  paper.scans.append(Paper(run_of("Sun", "1895-01-01", "1895-03-31")).scans)
  paper.scans.sort_by(scan => scan.date[..])
  paper.on("1895-02-13").date = "1895-02-03"
  paper.on("1895-02-17").date = "1895-02-??"
  paper.on("1895-03-10").date = "1895-03-19"
  expect output_for(paper.front_pages().csv(), "--sunday listing.csv") == """
    90 regular issues and 0 supplements scanned, 0 issues lost.

    == main ==
    77 regular issues and 0 supplements scanned, 0 issues lost.

    Publishing days
      1895-01-01 to 1895-03-30  Mon Tue Wed Thu Fri Sat

    Numbering
      no regular new volume or restart was seen

    Doubtful dates (1)
      1895-02-03  vol. 20 no. 3038 should be dated 1895-02-13 [likely]
          - Sun 1895-02-03 (line 45) isn't a publishing day
          - by its number it comes after vol. 20 no. 3037 of Tue 1895-02-12 (line 44)
          - by its number it comes before vol. 20 no. 3039 of Thu 1895-02-14 (line 46)
          - Wed 1895-02-13 is a publishing day with no other issue
          - the two dates are one keystroke apart

    == sunday ==
    13 regular issues and 0 supplements scanned, 0 issues lost.

    Publishing days
      1895-01-06 to 1895-03-31  Sun

    Numbering
      no regular new volume or restart was seen

    Doubtful dates (2)
      1895-02-??  vol. 1 no. 7 should be dated 1895-02-17 [likely]
          - "1895-02-??" (line 49) isn't a date
          - by its number it comes after vol. 1 no. 6 of Sun 1895-02-10 (line 42)
          - by its number it comes before vol. 1 no. 8 of Sun 1895-02-24 (line 56)
          - Sun 1895-02-17 is a publishing day with no other issue
          - the two dates differ in only the year, the month or the day
      1895-03-19  vol. 1 no. 10 should be dated 1895-03-10 [likely]
          - Tue 1895-03-19 (line 70) isn't a publishing day
          - by its number it comes after vol. 1 no. 9 of Sun 1895-03-03 (line 63)
          - by its number it comes before vol. 1 no. 11 of Sun 1895-03-17 (line 77)
          - Sun 1895-03-10 is a publishing day with no other issue
          - the two dates are one keystroke apart

    """
}

test "dates that are mistyped onto Sundays make no Sunday series" with scenarios {
  var paper = Paper(run_of(six_days, "1900-01-01", "1900-12-31"))
  paper.on("1900-02-14").date = "1900-02-04"
  paper.on("1900-06-13").date = "1900-06-03"
  paper.on("1900-10-17").date = "1900-10-07"
  expect output_for(paper.front_pages().csv(), "--sunday listing.csv") == """
    313 regular issues and 0 supplements scanned, 0 issues lost.

    Publishing days
      1900-01-01 to 1900-12-31  Mon Tue Wed Thu Fri Sat

    Numbering
      no regular new volume or restart was seen

    Doubtful dates (3)
      1900-02-04  vol. 1 no. 39 should be dated 1900-02-14 [likely]
          - Sun 1900-02-04 (line 40) isn't a publishing day
          - by its number it comes after vol. 1 no. 38 of Tue 1900-02-13 (line 39)
          - by its number it comes before vol. 1 no. 40 of Thu 1900-02-15 (line 41)
          - Wed 1900-02-14 is a publishing day with no other issue
          - the two dates are one keystroke apart
      1900-06-03  vol. 1 no. 141 should be dated 1900-06-13 [likely]
          - Sun 1900-06-03 (line 142) isn't a publishing day
          - by its number it comes after vol. 1 no. 140 of Tue 1900-06-12 (line 141)
          - by its number it comes before vol. 1 no. 142 of Thu 1900-06-14 (line 143)
          - Wed 1900-06-13 is a publishing day with no other issue
          - the two dates are one keystroke apart
      1900-10-07  vol. 1 no. 249 should be dated 1900-10-17 [likely]
          - Sun 1900-10-07 (line 250) isn't a publishing day
          - by its number it comes after vol. 1 no. 248 of Tue 1900-10-16 (line 249)
          - by its number it comes before vol. 1 no. 250 of Thu 1900-10-18 (line 251)
          - Wed 1900-10-17 is a publishing day with no other issue
          - the two dates are one keystroke apart

    """
}
