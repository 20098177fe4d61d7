// Whole reports for listings with an edition column, through the real main.
import server/scenarios
import ./commands { output_for, result_for }
import ./days
import ./papers { csv_of, edition_columns }

test "a listing with 51 editions is refused" with scenarios {
  rows = List.filled_by(51, n => {
    "{days.date_of(papers.day("1900-01-06") + 7 * n)},1,{n + 1},1,,e{n + 1}"
  })

  ran = result_for(csv_of(rows, edition_columns))
  expect ran.exit_code == 2 and ran.stdout == "" and ran.stderr.contains("editions")
}

test "an edition's name can't drive a terminal or run as a formula" with scenarios {
  rows = ["01,1,1,1,,a", "01,1,1,2,,=\u{1b}b"].map(it => "1900-01-{it}")
  listing = csv_of(rows, edition_columns)
  expect output_for(listing).contains("\n== =\u{fffd}b ==\n")
  expect output_for(listing, "--csv").ends_with(",\"'=\u{fffd}b\"\n")
}

test "--csv has the column even with one series" with scenarios {
  expect output_for(csv_of(["1900-01-01,1,1,2,,"], edition_columns), "--csv") == """
    kind,date,confidence,lost,summary,evidence,edition
    missing_pages,1900-01-01,likely,0,vol. 1 no. 1 lacks page 1,the listing has page 2 (from line 2),main

    """
}

test "a Sunday edition with its own numbers is checked apart" with scenarios {
  listing = """
    date,volume,issue,page,edition
    1900-03-04,2,11,1,Sunday
    1900-03-05,20,301,1,Daily
    1900-03-06,20,302,1,Daily
    1900-03-07,20,303,1,Daily
    1900-03-08,20,304,1,Daily
    1900-03-09,20,305,1,Daily
    1900-03-10,20,306,1,Daily
    1900-03-11,2,12,1,Sunday
    1900-03-12,20,307,1,Daily
    1900-03-13,20,308,1,Daily
    1900-03-15,20,310,1,Daily
    1900-03-16,20,311,1,Daily
    1900-03-17,20,312,1,Daily
    1900-03-19,20,313,1,Daily
    1900-03-20,20,314,1,Daily
    1900-03-21,20,315,1,Daily
    1900-03-22,20,316,1,Daily
    1900-03-23,20,317,1,Daily
    1900-03-24,20,318,1,Daily
    1900-03-25,2,14,1,Sunday
    1900-03-26,20,319,1,Daily
    1900-03-27,20,320,1,Daily
    1900-03-28,20,321,1,Daily
    1900-03-29,20,322,1,Daily
    1900-03-30,20,323,1,Daily
    1900-03-31,20,324,1,Daily
    1900-04-01,2,15,1,Sunday
    1900-04-08,2,16,1,Sunday
    1900-04-15,2,17,1,Sunday
    """
  expect output_for(listing) == """
    29 regular issues and 0 supplements scanned, 2 issues lost.

    == daily ==
    23 regular issues and 0 supplements scanned, 1 issue lost.

    Publishing days
      1900-03-05 to 1900-03-31  Mon Tue Wed Thu Fri Sat

    Numbering
      no regular new volume or restart was seen

    Gaps (1)
      1900-03-14  1 issue lost: vol. 20 no. 309 [likely]
          - vol. 20 no. 308 of Tue 1900-03-13 (line 11) is followed by vol. 20 no. 310 of Thu 1900-03-15 (line 12)
          - the paper (Mon Tue Wed Thu Fri Sat) was due on Wed 1900-03-14

    == sunday ==
    6 regular issues and 0 supplements scanned, 1 issue lost.

    Publishing days
      1900-03-04 to 1900-04-15  Sun

    Numbering
      no regular new volume or restart was seen

    Gaps (1)
      1900-03-18  1 issue lost: vol. 2 no. 13 [likely]
          - vol. 2 no. 12 of Sun 1900-03-11 (line 9) is followed by vol. 2 no. 14 of Sun 1900-03-25 (line 21)
          - the paper (Sun) was due on Sun 1900-03-18

    """
}

test "each series has its own days off and slips" with scenarios {
  listing = """
    date,volume,issue,page,edition
    1900-03-05,,901,1,morning
    1900-03-05,,201,1,evening
    1900-03-06,,902,1,morning
    1900-03-06,,202,1,evening
    1900-03-07,,903,1,morning
    1900-03-07,,203,1,evening
    1900-03-08,,904,1,morning
    1900-03-08,,204,1,evening
    1900-03-09,,905,1,morning
    1900-03-09,,205,1,evening
    1900-03-10,,906,1,morning
    1900-03-10,,206,1,evening
    1900-03-12,,907,1,morning
    1900-03-12,,207,1,evening
    1900-03-13,,908,1,morning
    1900-03-13,,208,1,evening
    1900-03-14,,909,1,morning
    1900-03-15,,910,1,morning
    1900-03-15,,209,1,evening
    1900-03-16,,921,1,morning
    1900-03-16,,210,1,evening
    1900-03-17,,922,1,morning
    1900-03-17,,211,1,evening
    1900-03-19,,923,1,morning
    1900-03-19,,212,1,evening
    1900-03-20,,924,1,morning
    1900-03-20,,213,1,evening
    1900-03-21,,925,1,morning
    1900-03-21,,214,1,evening
    1900-03-22,,926,1,morning
    1900-03-22,,215,1,evening
    1900-03-23,,927,1,morning
    1900-03-23,,216,1,evening
    1900-03-24,,928,1,morning
    1900-03-24,,217,1,evening
    1900-03-26,,218,1,evening
    """
  expect output_for(listing, "--all") == """
    36 regular issues and 0 supplements scanned, 0 issues lost.

    == evening ==
    18 regular issues and 0 supplements scanned, 0 issues lost.

    Publishing days
      1900-03-05 to 1900-03-26  Mon Tue Wed Thu Fri Sat

    Numbering
      no regular new volume or restart was seen

    Skipped dates (1)
      1900-03-14  1 day off [likely]
          - no. 208 of Tue 1900-03-13 (line 17) is followed by no. 209 of Thu 1900-03-15 (line 20)
          - the paper (Mon Tue Wed Thu Fri Sat) was due on Wed 1900-03-14
          - the numbers are unbroken

    == morning ==
    18 regular issues and 0 supplements scanned, 0 issues lost.

    Publishing days
      1900-03-05 to 1900-03-24  Mon Tue Wed Thu Fri Sat

    Numbering
      no regular new volume or restart was seen

    Numbering slips (1)
      1900-03-16  no. 921: the number is 10 too high, carried through 8 issues [likely]
          - no. 910 of Thu 1900-03-15 (line 19) is followed by no. 921 of Fri 1900-03-16 (line 21)
          - 0 issues could have appeared between them, holidays aside
          - nothing later in the listing puts it right

    """
}

test "editions that share one count get one report" with scenarios {
  listing = """
    date,volume,issue,page,edition
    1900-03-05,7,1,1,daily
    1900-03-06,7,2,1,daily
    1900-03-07,7,3,1,daily
    1900-03-08,7,4,1,daily
    1900-03-09,7,5,1,daily
    1900-03-10,7,6,1,daily
    1900-03-11,7,7,1,sunday
    1900-03-12,7,8,1,daily
    1900-03-13,7,9,1,daily
    1900-03-15,7,11,1,daily
    1900-03-16,7,12,1,daily
    1900-03-17,7,13,1,daily
    1900-03-18,7,14,1,sunday
    1900-03-19,7,15,1,daily
    1900-03-20,7,16,1,daily
    1900-03-22,7,17,1,daily
    1900-03-23,7,18,1,daily
    1900-03-24,7,19,1,daily
    1900-03-25,7,20,1,sunday
    1900-03-26,7,21,1,daily
    1900-03-27,7,22,1,daily
    1900-03-28,7,23,1,daily
    1900-03-29,7,24,1,daily
    1900-03-30,7,25,1,daily
    1900-03-31,7,26,1,daily
    1900-04-01,7,27,1,sunday
    1900-04-02,7,28,1,daily
    1900-04-03,7,29,1,daily
    """
  expect output_for(listing, "--all") == """
    28 regular issues and 0 supplements scanned, 1 issue lost.

    Publishing days
      1900-03-05 to 1900-04-03  Mon Tue Wed Thu Fri Sat Sun

    Numbering
      no regular new volume or restart was seen

    Gaps (1)
      1900-03-14  1 issue lost: vol. 7 no. 10 [likely]
          - vol. 7 no. 9 of Tue 1900-03-13 (line 10) is followed by vol. 7 no. 11 of Thu 1900-03-15 (line 11)
          - the paper (Mon Tue Wed Thu Fri Sat Sun) was due on Wed 1900-03-14

    Skipped dates (1)
      1900-03-21  1 day off [likely]
          - vol. 7 no. 16 of Tue 1900-03-20 (line 16) is followed by vol. 7 no. 17 of Thu 1900-03-22 (line 17)
          - the paper (Mon Tue Wed Thu Fri Sat Sun) was due on Wed 1900-03-21
          - the numbers are unbroken

    """
}

test "morning and evening bear the same numbers, and neither hides the other's losses"
    with scenarios {
  listing = """
    date,volume,issue,page,edition
    1090-03-22,5,56,1,morning
    1090-03-22,5,56,2,morning
    1900-03-05,5,41,1,morning
    1900-03-05,5,41,2,morning
    1900-03-05,5,41,1,evening
    1900-03-05,5,41,2,evening
    1900-03-06,5,42,1,morning
    1900-03-06,5,42,2,morning
    1900-03-06,5,42,1, EVENING{" "}
    1900-03-06,5,42,2, EVENING{" "}
    1900-03-07,5,43,1,morning
    1900-03-07,5,43,2,morning
    1900-03-07,5,43,1,evening
    1900-03-07,5,43,2,evening
    1900-03-08,5,44,2,morning
    1900-03-08,5,44,1,evening
    1900-03-08,5,44,2,evening
    1900-03-09,5,45,1,morning
    1900-03-09,5,45,2,morning
    1900-03-09,5,45,1,evening
    1900-03-09,5,45,2,evening
    1900-03-10,5,46,1,morning
    1900-03-10,5,46,2,morning
    1900-03-10,5,46,1,evening
    1900-03-10,5,46,2,evening
    1900-03-12,5,47,1,morning
    1900-03-12,5,47,2,morning
    1900-03-12,5,47,1,evening
    1900-03-12,5,47,2,evening
    1900-03-13,5,48,1,morning
    1900-03-13,5,48,2,morning
    1900-03-15,5,50,1,morning
    1900-03-15,5,50,2,morning
    1900-03-15,5,50,1,evening
    1900-03-15,5,50,2,evening
    1900-03-16,5,51,1,morning
    1900-03-16,5,51,2,morning
    1900-03-16,5,51,1,evening
    1900-03-16,5,51,2,evening
    1900-03-17,5,52,1,morning
    1900-03-17,5,52,2,morning
    1900-03-17,5,52,1,evening
    1900-03-17,5,52,2,evening
    1900-03-19,5,53,1,morning
    1900-03-19,5,53,2,morning
    1900-03-19,5,53,1,evening
    1900-03-19,5,53,2,evening
    1900-03-20,5,54,1,morning
    1900-03-20,5,54,2,morning
    1900-03-20,5,54,1,evening
    1900-03-20,5,54,2,evening
    1900-03-21,5,55,1,morning
    1900-03-21,5,55,2,morning
    1900-03-21,5,55,1,evening
    1900-03-21,5,55,2,evening
    1900-03-23,5,57,1,morning
    1900-03-23,5,57,2,morning
    1900-03-23,5,57,1,evening
    1900-03-23,5,57,2,evening
    1900-03-24,5,58,1,morning
    1900-03-24,5,58,2,morning
    1900-03-24,5,58,1,evening
    1900-03-24,5,58,2,evening
    """
  expect output_for(listing) == """
    32 regular issues and 0 supplements scanned, 4 issues lost.

    == morning ==
    17 regular issues and 0 supplements scanned, 1 issue lost.

    Publishing days
      1900-03-05 to 1900-03-24  Mon Tue Wed Thu Fri Sat

    Numbering
      no regular new volume or restart was seen

    Gaps (1)
      1900-03-14  1 issue lost: vol. 5 no. 49 [likely]
          - vol. 5 no. 48 of Tue 1900-03-13 (line 31) is followed by vol. 5 no. 50 of Thu 1900-03-15 (line 33)
          - the paper (Mon Tue Wed Thu Fri Sat) was due on Wed 1900-03-14

    Missing pages (1)
      1900-03-08  vol. 5 no. 44 lacks page 1 [likely]
          - the listing has page 2 (from line 16)

    Doubtful dates (1)
      1090-03-22  vol. 5 no. 56 should be dated 1900-03-22 [likely]
          - the numbering doesn't point to Sat 1090-03-22 (line 2)
          - by its number it comes after vol. 5 no. 55 of Wed 1900-03-21 (line 53)
          - by its number it comes before vol. 5 no. 57 of Fri 1900-03-23 (line 57)
          - Thu 1900-03-22 is a publishing day with no other issue
          - the two dates are one keystroke apart

    == evening ==
    15 regular issues and 0 supplements scanned, 3 issues lost.

    Publishing days
      1900-03-05 to 1900-03-24  Mon Tue Wed Thu Fri Sat

    Numbering
      no regular new volume or restart was seen

    Gaps (2)
      1900-03-13  2 issues lost: vol. 5 no. 48 to 49 [likely]
          - vol. 5 no. 47 of Mon 1900-03-12 (line 29) is followed by vol. 5 no. 50 of Thu 1900-03-15 (line 35)
          - the paper (Mon Tue Wed Thu Fri Sat) was due on Tue 1900-03-13, Wed 1900-03-14
          - morning was scanned on 1 of those days
      1900-03-22  1 issue lost: vol. 5 no. 56 [likely]
          - vol. 5 no. 55 of Wed 1900-03-21 (line 55) is followed by vol. 5 no. 57 of Fri 1900-03-23 (line 59)
          - the paper (Mon Tue Wed Thu Fri Sat) was due on Thu 1900-03-22
          - morning was scanned on 1 of those days

    """
}

test "an issue that two other series lack stays where it is" with scenarios {
  listing = """
    date,volume,issue,page,edition
    1900-03-04,2,11,1,sunday
    1900-03-05,5,141,1,city
    1900-03-05,5,141,1,country
    1900-03-06,5,142,1,city
    1900-03-06,5,142,1,country
    1900-03-07,5,143,1,city
    1900-03-07,5,143,1,country
    1900-03-08,5,144,1,city
    1900-03-08,5,144,1,country
    1900-03-09,5,145,1,city
    1900-03-09,5,145,1,country
    1900-03-10,5,146,1,city
    1900-03-10,5,146,1,country
    1900-03-11,2,12,1,sunday
    1900-03-12,5,147,1,city
    1900-03-12,5,147,1,country
    1900-03-13,5,148,1,city
    1900-03-13,5,148,1,country
    1900-03-14,5,149,1,sunday
    1900-03-15,5,150,1,city
    1900-03-15,5,150,1,country
    1900-03-16,5,151,1,city
    1900-03-16,5,151,1,country
    1900-03-17,5,152,1,city
    1900-03-17,5,152,1,country
    1900-03-18,2,13,1,sunday
    1900-03-19,5,153,1,city
    1900-03-19,5,153,1,country
    1900-03-20,5,154,1,city
    1900-03-20,5,154,1,country
    1900-03-21,5,155,1,city
    1900-03-21,5,155,1,country
    1900-03-22,5,156,1,city
    1900-03-22,5,156,1,country
    1900-03-23,5,157,1,city
    1900-03-23,5,157,1,country
    1900-03-24,5,158,1,city
    1900-03-24,5,158,1,country
    1900-03-25,2,14,1,sunday
    1900-04-01,2,15,1,sunday
    1900-04-08,2,16,1,sunday
    """
  expect output_for(listing) == """
    41 regular issues and 0 supplements scanned, 2 issues lost.

    == city ==
    17 regular issues and 0 supplements scanned, 1 issue lost.

    Publishing days
      1900-03-05 to 1900-03-24  Mon Tue Wed Thu Fri Sat

    Numbering
      no regular new volume or restart was seen

    Gaps (1)
      1900-03-14  1 issue lost: vol. 5 no. 149 [likely]
          - vol. 5 no. 148 of Tue 1900-03-13 (line 18) is followed by vol. 5 no. 150 of Thu 1900-03-15 (line 21)
          - the paper (Mon Tue Wed Thu Fri Sat) was due on Wed 1900-03-14
          - sunday was scanned on 1 of those days

    == country ==
    17 regular issues and 0 supplements scanned, 1 issue lost.

    Publishing days
      1900-03-05 to 1900-03-24  Mon Tue Wed Thu Fri Sat

    Numbering
      no regular new volume or restart was seen

    Gaps (1)
      1900-03-14  1 issue lost: vol. 5 no. 149 [likely]
          - vol. 5 no. 148 of Tue 1900-03-13 (line 19) is followed by vol. 5 no. 150 of Thu 1900-03-15 (line 22)
          - the paper (Mon Tue Wed Thu Fri Sat) was due on Wed 1900-03-14
          - sunday was scanned on 1 of those days

    == sunday ==
    7 regular issues and 0 supplements scanned, 0 issues lost.

    Publishing days
      1900-03-04 to 1900-04-08  Sun

    Numbering
      no regular new volume or restart was seen

    Issues that fit nowhere (1)
      1900-03-14  vol. 5 no. 149 fits nowhere in the sequence [possible]
          - Wed 1900-03-14 (line 20) isn't a publishing day
          - by its date it comes after vol. 2 no. 12 of Sun 1900-03-11 (line 15)
          - by its date it comes before vol. 2 no. 13 of Sun 1900-03-18 (line 27)

    """
}

test "--csv names each row's series, and supplements go with theirs" with scenarios {
  listing = """
    date,volume,issue,page,kind,edition
    1900-03-01,3,61,1,,weekly
    1900-03-05,7,1,1,,daily
    1900-03-06,7,2,1,,daily
    1900-03-07,7,3,1,,daily
    1900-03-08,7,4,1,,daily
    1900-03-08,3,62,1,,weekly
    1900-03-08,,Farm,1,supplement,weekly
    1900-03-08,,Farm,3,supplement,weekly
    1900-03-09,7,5,1,,daily
    1900-03-10,7,6,1,,daily
    1900-03-11,7,7,1,,sunday
    1900-03-12,7,8,1,,daily
    1900-03-13,7,9,1,,daily
    1900-03-15,7,11,1,,daily
    1900-03-15,3,63,1,,weekly
    1900-03-15,,Art,1,supplement,
    1900-03-15,,Art,3,supplement,
    1900-03-16,7,12,1,,daily
    1900-03-17,7,13,1,,daily
    1900-03-18,7,14,1,,sunday
    1900-03-19,7,15,1,,daily
    1900-03-20,7,16,1,,daily
    1900-03-21,7,17,1,,daily
    1900-03-22,7,18,1,,daily
    1900-03-23,7,19,1,,daily
    1900-03-24,7,20,1,,daily
    1900-03-25,7,21,1,,sunday
    1900-03-26,7,22,1,,daily
    1900-03-29,3,65,1,,weekly
    1900-04-05,3,66,1,,weekly
    1900-04-05,,Books,1,supplement,literary
    1900-04-05,,Books,3,supplement,literary
    1900-04-12,3,67,1,,weekly
    """
  expect output_for(listing, "--csv") == """
    kind,date,confidence,lost,summary,evidence,edition
    gap,1900-03-14,likely,1,1 issue lost: vol. 7 no. 10,vol. 7 no. 9 of Tue 1900-03-13 (line 14) is followed by vol. 7 no. 11 of Thu 1900-03-15 (line 15); the paper (Mon Tue Wed Thu Fri Sat Sun) was due on Wed 1900-03-14,daily + sunday
    missing_pages,1900-03-15,likely,0,supplement Art lacks page 2,"the listing has pages 1, 3 (from line 17)",daily + sunday
    gap,1900-03-22,likely,1,1 issue lost: vol. 3 no. 64,vol. 3 no. 63 of Thu 1900-03-15 (line 16) is followed by vol. 3 no. 65 of Thu 1900-03-29 (line 30); the paper (Thu) was due on Thu 1900-03-22; daily + sunday was scanned on 1 of those days,weekly
    missing_pages,1900-03-08,likely,0,supplement Farm lacks page 2,"the listing has pages 1, 3 (from line 8)",weekly
    missing_pages,1900-04-05,likely,0,supplement Books lacks page 2,"the listing has pages 1, 3 (from line 32)",weekly

    """
}

test "an issue under the wrong edition moves to the series that lacks it" with scenarios {
  listing = """
    date,volume,issue,page,edition
    1900-03-04,2,11,1,sunday
    1900-03-05,20,301,1,
    1900-03-06,20,302,1,
    1900-03-07,20,303,1,
    1900-03-08,20,304,1,
    1900-03-09,20,305,1,
    1900-03-10,20,306,1,
    1900-03-11,2,12,1,sunday
    1900-03-12,20,307,1,
    1900-03-13,20,308,1,
    1900-03-14,20,309,1,
    1900-03-15,20,310,1,
    1900-03-16,20,311,1,
    1900-03-17,20,312,1,
    1900-03-18,2,13,1,
    1900-03-19,20,313,1,
    1900-03-20,20,314,1,
    1900-03-21,20,315,1,
    1900-03-22,20,316,1,
    1900-03-23,20,317,1,
    1900-03-24,20,318,1,
    1900-03-25,2,14,1,sunday
    1900-03-26,20,319,1,
    1900-03-27,20,320,1,
    1900-03-28,20,321,1,
    1900-03-29,20,322,1,
    1900-03-30,20,323,1,
    1900-03-31,20,324,1,
    1900-04-01,2,15,1,sunday
    1900-04-08,2,16,1,sunday
    1900-04-15,2,17,1,sunday
    """
  expect output_for(listing) == """
    31 regular issues and 0 supplements scanned, 0 issues lost.

    == main ==
    24 regular issues and 0 supplements scanned, 0 issues lost.

    Publishing days
      1900-03-05 to 1900-03-31  Mon Tue Wed Thu Fri Sat

    Numbering
      no regular new volume or restart was seen

    == sunday ==
    7 regular issues and 0 supplements scanned, 0 issues lost.

    Publishing days
      1900-03-04 to 1900-04-15  Sun

    Numbering
      no regular new volume or restart was seen

    Doubtful editions (1)
      1900-03-18  vol. 2 no. 13 is listed under main [likely]
          - it fits nowhere there, and fills a gap here on Sun 1900-03-18 (line 16)

    """
}

test "a weekly edition with its own count doesn't hide the daily's loss" with scenarios {
  var daily = papers.Paper(papers.run_of(papers.six_days, "1900-01-01", "1901-12-31"))
  daily.lose("1900-01-04", "1900-11-30")
  weekly = papers.Paper(papers.run_of("Sat", "1900-01-01", "1900-12-31"))
  rows = daily.front_pages().rows_as("daily") + weekly.front_pages().rows_as("weekly")
  expect output_for(csv_of(rows, edition_columns)) == """
    394 regular issues and 0 supplements scanned, 284 issues lost.

    == daily ==
    342 regular issues and 0 supplements scanned, 284 issues lost.

    Publishing days
      1900-01-01 to 1901-12-31  Mon Tue Wed Thu Fri Sat

    Numbering
      1901-01-01 to 1901-01-01  the numbers restart with each volume (1 time)

    Gaps (1)
      1900-01-04  284 issues lost: vol. 1 no. 4 to 287 [likely]
          - vol. 1 no. 3 of Wed 1900-01-03 (line 4) is followed by vol. 1 no. 288 of Sat 1900-12-01 (line 5)
          - the paper (Mon Tue Wed Thu Fri Sat) was due on 284 days from Thu 1900-01-04 to Fri 1900-11-30
          - weekly was scanned on 47 of those days

    == weekly ==
    52 regular issues and 0 supplements scanned, 0 issues lost.

    Publishing days
      1900-01-06 to 1900-12-29  Sat

    Numbering
      no regular new volume or restart was seen

    """
}

test "editions that share a count still join across a long loss" with scenarios {
  var paper = papers.Paper(papers.run_of("{papers.six_days} Sun", "1900-01-01", "1900-04-05"))
  paper.lose("1900-01-01", "1900-02-21")
  for (first, last) in [("05", "10"), ("12", "17"), ("19", "24")] {
    paper.lose("1900-03-{first}", "1900-03-{last}")
  }

  rows = paper.front_pages().rows().map(row => {
    "{row},{if days.is_sunday(row[..10]) { "sunday" } else { "daily" }}"
  })

  expect output_for(csv_of(rows, edition_columns)) == """
    25 regular issues and 0 supplements scanned, 18 issues lost.

    Publishing days
      1900-02-22 to 1900-04-05  Mon Tue Wed Thu Fri Sat Sun

    Numbering
      no regular new volume or restart was seen

    Gaps (3)
      1900-03-05  6 issues lost: vol. 1 no. 64 to 69 [likely]
          - vol. 1 no. 63 of Sun 1900-03-04 (line 12) is followed by vol. 1 no. 70 of Sun 1900-03-11 (line 13)
          - the paper (Mon Tue Wed Thu Fri Sat Sun) was due on 6 days from Mon 1900-03-05 to Sat 1900-03-10
      1900-03-12  6 issues lost: vol. 1 no. 71 to 76 [likely]
          - vol. 1 no. 70 of Sun 1900-03-11 (line 13) is followed by vol. 1 no. 77 of Sun 1900-03-18 (line 14)
          - the paper (Mon Tue Wed Thu Fri Sat Sun) was due on 6 days from Mon 1900-03-12 to Sat 1900-03-17
      1900-03-19  6 issues lost: vol. 1 no. 78 to 83 [likely]
          - vol. 1 no. 77 of Sun 1900-03-18 (line 14) is followed by vol. 1 no. 84 of Sun 1900-03-25 (line 15)
          - the paper (Mon Tue Wed Thu Fri Sat Sun) was due on 6 days from Mon 1900-03-19 to Sat 1900-03-24

    """
}
