# Reviews
Each review is left as it was written. Since then, bugs 2 and 3 of the first and bugs 1 and 2 of the second have
been fixed, and so have dates that are mistyped onto or off a Sunday. README.md's limits warn of the rest.

## 2027-01-09, at 0fba228
I ran the built program on about 20,000 drawn papers with one or two known mishaps, 4,000 garbled listings
(again with their rows shuffled and repeated), odd CSV, 100-year papers, editions, `--sunday`, and most of
README.md's limits. I saw no panic, and the order of the rows changed nothing. The 126 garbled listings that
took over 0.7 s were stopped, and not checked. Single mishaps were nearly always read rightly, apart from
mistyped years.

Below, a *daily* is Monday to Saturday with no days off. Unless it says otherwise, a paper covers whole
years, has a volume for each from vol. 1, restarts at no. 1 each January, and has pages 1-4 in every issue.

### Bugs, worst first
1. **A few issues in a row under the wrong month or year are reported as lost, though they're held.**
   - Input: a Saturday weekly for 1903, with May's five issues (nos. 18-22) typed as `1903-04-…`.
   - Right: nothing lost, and five doubtful dates (rule 5). Each has a unique number, is listed on a
     Thursday, and is one keystroke from its empty Saturday.
   - Got: "4 issues lost: vol. 1 no. 18 to 21 [likely]", and those same four "fit nowhere". Over 1900-1909,
     12 of the 220 ways to type one month as its neighbor give false losses.
   - Likewise a daily for 1941-1945, with January 1945 typed as 1944: "6 issues lost: vol. 5 no. 1 to 6
     [likely]". In one for 1932-1936, with 2-6 January 1933 typed as 1932, three are "lost", and the true
     vol. 1 nos. 3-5 "fit nowhere".
2. **An edition with its own numbers can hide a long loss in another.**
   - Input: edition `daily` for 1900-1901, without 1900-01-04 to 1900-11-30. Edition `weekly` has the
     Saturdays of 1900, as vol. 1 nos. 1-52.
   - Right: two series, and "284 issues lost: vol. 1 no. 4 to 287", as the daily gets alone (rules 4 and 12).
     The two share no count: on 1900-12-01 one is no. 288 and the other no. 48.
   - Got: one series, "0 issues lost", no gap, and two `likely` slips. A Sunday paper does the same with
     `--sunday`. This follows README.md's rule for joining, but its limit only warns of the *same* numbers.
3. **With no volumes, one date beyond the listing's end makes many false losses, and can take minutes.**
   - Input: a daily for 1900-1902 with blank volumes, and no. 48 of 1902-02-25 typed as `1903-02-25`.
   - Right: nothing lost, and one doubtful date (rule 5). It's one keystroke from the only gap, which lacks
     just no. 48.
   - Got: "48 issues lost": no. 48 itself and nos. 1 to 47 of 1903, all `likely`. No date is doubted.
   - It happens if the numbers never restart, too. Take a daily for 1900-1919 with blank volumes, nos. 1-6261.
     Date nos. 100, 200, … `9999-12-31`, a usual stand-in for "unknown": 100 issues are "lost". Also leave
     the dates of nos. 50, 150, … blank: 163 are "lost", and it takes **132 s**. With volumes, or with all those
     dates blank, it takes 0.1 s and nothing is lost.
4. **A mistyped year on the second or the last but one issue is believed, and its sound neighbor is blamed.**
   - Input: a daily for 1900-1902, with vol. 3 no. 312 of 1902-12-30 typed as `1992-12-30`.
   - Right: "vol. 3 no. 312 should be dated 1902-12-30". Both its neighbors and its volume say so.
   - Got: only "vol. 3 no. 313 should be dated 1992-12-31", and publishing days that run to 1992.
   - With `1900-01-02` typed as `1899-01-02` instead, that held issue is "1 issue lost [likely]" (rule 5), with
     "up to 311 issues may be lost" and a slip. Of the 72 one-digit typos in these two years, 30 are misread.
5. **A paper with no fixed weekday can lose months or years at a restart, with no finding.**
   - Input: a monthly, dated the 1st, for 1900-1909, without April to December 1903. Or, with blank
     volumes, without all of 1903 and 1904.
   - Right: a possible gap. NOTES.md says that empty publishing days at a restart are listed as one, and
     in such a paper any day could hold an issue. No limit says otherwise.
   - Got: "0 issues lost" and no finding at all, even with `--all`.
6. **Edition names are only "in either case" in ASCII.**
   - Input: a Sunday weekly without January 1901, whose edition is `Édition` in 1900 and `édition` in 1901.
   - Right: one series and 4 issues lost, as `Edition` and `edition` give (README.md, The listing).
   - Got: two series, and "0 issues lost".

### For the owner to decide
These follow README.md or NOTES.md, but could hurt a user. I saw each of them.
- **A supplement with its own running page numbers is taken as part of the paper,** since it starts after
  page 2. Take an 8-page Saturday weekly from 1900, paged through each volume, with a 4-page supplement paged
  1-4, 5-8 and so on. A lost leaf, pages 83-84, goes unreported. If the supplement's count runs on for six years,
  an undamaged paper gets "vol. 4 no. 1 lacks pages 417-624 [likely]", and two more like it.
- A supplement that has lost its first leaf is read the same way, so that leaf is never reported. If the
  issue has lost pages 3-4 and the supplement has them, neither loss is. A supplement with an impossible date
  can hide a leaf too.
- With `--sunday`, three dates mistyped onto Sundays in one year of a six-day daily make 235 `likely` losses.
  In a real Sunday paper, an issue that's mistyped onto a weekday is "lost" (NOTES.md's open question).
- A month that's lost where an edition is renamed gives no finding. Nor does a month of `morning` that's lost,
  if `evening` has the same numbers and survives only for that month.
- If morning and evening share one count, a lost issue is a `likely` slip, and isn't counted.
- One `evening` issue with no number, and no other of that edition, fills the main paper's loss on that day.
  The report only shows "Unnumbered issues (1)".
- A daily's last four months, typed as 1992 for 1902, give no finding that needs action.
- In a monthly, a slip of ten is "10 issues lost [likely]" between two successive months.
- A supplement with a mistyped real date, or one that stays behind when its issue moves, has its pages
  called missing.
- Two lone `"` (ditto marks) in an ignored column quote all the rows between them, even with tabs. That's
  valid CSV, but those issues are then `likely` losses, with no warning.

## 2027-01-09, at a1a1b14
A second review of the same code, in places that the first left. I tried blank numbers, volumes and dates
(on one page, one issue or years of them), dates as a spreadsheet rewrites them, seasonal, twice-monthly and
quarterly papers, runs of damaged issues, papers of which little survives, editions that change their ways,
and listings that are cut short. I also ran 12,000 drawn papers with known mishaps, half of them beside a new
volume. I saw no panic, and the slowest 100-year listing took 13 s. The six bugs above are still open.

Papers are as described above, and a *weekly* is the Saturdays of 1900-1905. *Paged through* means that the
page numbers run on through each volume.

### Bugs, worst first
1. **One unread number at the end of a volume turns months of lost issues into days off.**
   - Input: a daily for 1900-1902, without 1901-10-01 to 1901-12-30, and with a blank `issue` on 1901-12-31.
   - Right: a possible gap of up to 78 issues. No listed number spans those days, and NOTES.md makes empty
     days at a restart a possible gap. With the number filled in, it's "78 issues lost".
   - Got: "0 issues lost", and nothing that needs action. `--all` shows "should be vol. 2 no. 235 [likely]"
     and "78 days off [likely]", since "the numbers are unbroken". That rests on the number that it made up.
   - It's the same at the end of the listing, or if 1901 has no numbers and loses March. If that last
     issue's no. 313 is misprinted as 813, the only finding is that it "should be" no. 235.
2. **In a paper that's paged through, held issues are swallowed by no. 1 and reported as lost.**
   - Input: a weekly, paged through, with vol. 3 no. 2 of 1902-01-11 typed as `1902-01-04`.
   - Right: nothing lost, and one doubtful date (rule 5), as it gets if each issue is paged from 1.
   - Got: "1 issue lost: vol. 3 no. 2 [likely]", and "pages 5-8 of vol. 3 no. 2 should be in vol. 3 no. 1
     [likely]". It counts 312 issues scanned, of 313 (rule 11).
   - Blank dates do it too, even years apart, as on vol. 3 no. 1 and vol. 5 no. 2. In a daily for 1900-1902,
     paged through, with January 1901 dated just `1901-01`, 26 held issues are `likely` losses.
   - So do two undated part-issues in a weekly that's paged from 1. With only pages 1-2 of vol. 2 no. 18 and
     pages 3-4 of vol. 4 no. 31, the second is "lost", and neither is said to lack a page.
3. **Scanned pages are called missing if two issues in a row are dated only on their front pages.**
   - Input: a weekly in which pages 2-4 of vol. 3 nos. 9 and 10 (1902-03-01 and 03-08) have a blank date.
     Every row has its volume and number.
   - Right: two doubtful dates, and no page missing (rule 6). No. 9 is read that way.
   - Got: "vol. 3 no. 10 lacks page 1" and "vol. 3 no. 10 lacks pages 2-4", both `likely`. No. 10 also "fits
     nowhere", and 314 issues are counted, of 313. In a longer run, each issue but the first is split.
4. **A paper of the first and third Saturdays gets false doubtful dates, and can lose an issue as a slip.**
   - Input: such a paper for 1900-1905, undamaged, and then without vol. 2 no. 10 of 1901-05-18.
   - Right: no findings, and then one issue lost, as a paper of the 1st and 15th gets (rule 4).
   - Got: 13 periods of "every other Sat", and 17 sound dates doubted. Then no gap, but "the number is 1 too
     high, carried through 14 issues". Five issues in mid-volume give a slip like that when they're lost.
5. **Two undated volumes are shuffled into one year.**
   - Input: a daily for 1900-1919, with blank dates, or ones like `1/10/1911`, all through 1910 and 1911.
   - Right: vol. 11 in 1910 and vol. 12 in 1911, whose days hold them exactly, or else no date proposed.
     One undated volume is placed rightly.
   - Got, with blanks: 262 issues of vol. 12 "should be dated" in 1910, and 313 held issues "fit nowhere".
     "Up to 313 issues may be lost", and a slip that never happened is "carried through 2,767 issues".
6. **Six issues in a row that lack the same front pages are reported as one.**
   - Input: an 8-page weekly, with only pages 7-8 of the six issues from 1902-03-01 to 1902-04-05.
   - Right: each lacks pages 1-6 (rules 6 and 7). Five in a row get five findings.
   - Got: only "vol. 3 no. 9 lacks pages 1-6". The other 30 missing pages aren't reported.
7. **A quarterly is learned as a seven-day daily.**
   - Input: an undamaged paper of 1 January, April, July and October, for 1900-1909.
   - Right: "no fixed weekday" and no findings, as a monthly gets.
   - Got: "Mon Tue Wed Thu Fri Sat Sun", and "up to 91 issues may be lost" at each of nine new volumes.

### For the owner to decide
These follow README.md or NOTES.md, but could hurt a user. I saw each of them.
- **A Sunday paper that takes its own numbers partway is misread either way.** Take a seven-day daily for
  1900-1909, whose Sundays share the count until 1902 and then have their own. With `--sunday`, 721 issues are
  "lost", though all are held. If the change comes in 1906, there's one series, in which 208 Sundays "fit
  nowhere" and a lost one isn't reported. No limit warns of this.
- **An occasional edition that bears the day's own number becomes a series full of losses.** Add three
  `extra` editions to a whole daily for 1900-1902, on 1900-02-10, 1901-09-14 and 1902-05-10: 321 are "lost".
- With no volumes, a fall of under ten is never a restart. A monthly that loses January to March gets a slip
  and no gap, and an undamaged paper of six issues a year gets a slip every year.
- With no volumes, two undated issues that share a number are read as one, though they're years apart. Both
  are then `likely` losses, and only one is counted as scanned.
- Four weekly issues in a row that lose their last leaf give no finding, where three give three. That
  follows the rule of three quarters, but goes against rule 7.
- A supplement that's paged 5-8 after a 4-page issue can lose pages 5-6 with no finding. Nor is there one for
  pages 9-12, between an 8-page issue and a supplement that starts at 13.
- In a paper that's paged through, one issue that's paged 1-4 instead of 37-40 is read as a new start. The
  next then "lacks pages 5-40 [likely]", though pages 5-36 were scanned (rule 6).
- A paper that takes every summer off, just before its new volume, gets a possible gap each year.
