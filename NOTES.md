# Notes

## Open questions
- Is the rule for joining strict enough for rule 15? An edition with its own count that survives only inside
  another's loss still joins, and hides it, if its numbers happen to count on at both ends. It then looks like one
  that shares the count, which must join.
- Should "an unnumbered issue should be vol. 2 no. 235" be only `possible` beside a possible gap? For now it stays
  `likely`, though the number is only the lowest that would fit.

## Rules that must always hold
1. A skipped date with unbroken issue numbers is never counted as a lost issue.
2. A numbering slip that the printer carried forward is reported once, where it began.
3. Supplements never advance the count of regular issues.
4. When numbers are missing and there are empty publishing days to hold them, we're told. We're never
   sent to look for more issues than there were days to print them on.
5. An issue that we hold under a mistyped date or a misprinted number isn't reported as lost, if the
   listing can tell it from every other issue.
6. A page that was scanned is never called missing, and any other hole among an issue's pages is always
   listed. Where page numbers run on, no page is named twice.
7. Where issues are all of one length, a leaf lost from one is reported, wherever in the volume it
   stands.
8. Every finding comes with its evidence, and the order of the listing's rows doesn't change what's found.
9. A lost year isn't passed over as days off because a restart made its numbers look unbroken.
10. An undated issue never hides a loss by a guess between gaps.
11. Every scanned issue and supplement is counted in just one series, and the first line's totals are the
    sums of theirs.
12. An issue or page that one series lacks is never hidden by what another holds, except by a move that's
    reported.
13. Rules 1 to 10 hold within each series, and supplements never change a rank, a join or a move.
14. `--sunday` never overrides an edition that a row names.
15. Neither a number that the program supplied nor an edition with its own count hides a loss.
16. An issue or page that we hold isn't called missing for its date, if the listing can tell it from every other.

## Other rules
- With `--sunday`, a row that names no edition is first filed as `sunday` if its date, as typed, is a real
  Sunday, and otherwise as `main`. Each row goes by its own cell, even if others of its issue name an edition.
- It's only refiled between those two, and not if another row of its date and number names the edition that
  it has, or if the two share a count. The limit of 50 editions is tested before that.
- An issue or page that has no place by its own number is refiled if the other edition has one under a like
  date. If only the other has one, any date will do, unless it's on a free day of its own volume.
- Issues that agree with each other are refiled if most of them fit the other edition. Where they count on by
  one, or by one a week, that takes like dates and a gap with at most seven days to spare. Successive numbers
  within a week always stay.
- A supplement that names no edition follows the issues under its date, or those of them with its volume, if
  all were refiled. If its date isn't real, it also goes to the only one of the two that has its volume.
- If the first edition of all has no dated, numbered issue, the first that has one joins it.
- An edition's rank counts each date, volume and number once, however many pages it has.
- Volumes play no part in whether an issue falls within an edition. A double issue is lower or higher only
  if both its numbers are, and it moves only if one loss includes both.
- In keeping step, issues of one date are in order of number, and the days of both issues count. So two of
  one date can be two numbers apart, and two of successive dates four.
- An edition that joins one which has joined a third is in the series of both.
- Within a series, rows with one date, volume and number are one issue, whatever editions they name. So
  are two such issues that move to it, though each move is listed.
- A gap's days due are those that its evidence gives, so they can leave out usual holidays. "A volume may
  be lost" has none.
- A loss includes the numbers that its summary gives. If they carry on into a new volume, they can be in
  either neighbor's, or any between.
- A move names the edition that the issue is listed under, and not that edition's series. Pages that were
  joined to the issue from another date or number move with it.
- A supplement that names no edition of the listing is placed after the moves, by its date as typed.
- With an edition column or `--sunday`, `--csv` quotes only the cells that need it, unless the row could
  hold a formula. With neither, a row with several reasons has all its cells quoted.
- When numbers restart with a new volume, they can't show whether the old volume's last issues were
  lost. Empty publishing days there are listed as a possible gap, and aren't counted as lost.
- Empty publishing days beside a blank or misprinted number are only days off if printed numbers span them:
  one on each side, with no restart or slip between, or a later one whose count goes back to before them.
  Otherwise they're a possible gap, less usual holidays, which names both issues as they're listed.
- An unnumbered issue is given a number up to a year beyond an end of the listing, and a misprinted one up
  to 62 days. Further out, the first fits nowhere and the second keeps its number.
- Numbers that count on by one may hide a restart if the paper restarts nearby, the later issue has a
  higher volume and comes over 62 days later, and the empty days could hold every number below its own.
  If either has no volume, it takes 300 days. Any other silence with unbroken numbers is days off.
- A hidden restart is one possible gap, less usual holidays, or with no fixed weekday "a volume may be
  lost". Nothing is counted as lost. Otherwise it's a restart, and no pages are missing for lying between
  the two issues, even if the page numbers start again.
- The next volume is believed at a hidden restart, as at any other. If it falls back later, the fall is
  the slip.
- A paper restarts nearby if its numbers fall by half at one of the two nearest turns on either side.
- If the numbers count on at the two nearest new volumes on each side (or New Years, with no volumes),
  and never fall by half among them, a jump is read as carrying on, however many days are empty.
- Rows of a series that repeat a date, volume, issue and page count once. So in a paper with no volumes,
  an issue whose mistyped year makes it a copy of another year's is reported as lost.
- A listing is refused for a bad volume, issue, page or kind, or if no issue has both a date and a number.
- Nothing is reported lost before the first issue listed, or after the last.
- A rhythm is a set of weekdays, every other week on one weekday, or no fixed weekday. It takes about
  two months of a new weekday, or three of a dropped one, to make a period in the middle of a run.
- Between the last issue of one rhythm and the first of the next, a misprinted or misdated issue can be
  on an old day or a new one. Lost ones are dated by the new rhythm, unless only the old has room.
- A usual holiday is a date, a weekday of a month or a day near Western Easter that the paper skipped
  in at least two, and two thirds, of the three times before and the three after that it was due.
- A number that's jumped over nothing but usual holidays is a slip, and not a loss.
- If more numbers are missing than there are empty days, the days count as lost and the rest is a slip.
  If it's over twice as many, or the number falls, the days are a possible gap and aren't counted.
- A number that the printer repeats just where an issue is lost looks unbroken, so it's a skipped date.
- A later slip that cancels an earlier one is its correction, however much later, and is named in its
  evidence. A restart ends any slip in the numbers. A slip of just one issue is a misprint.
- Otherwise, a jump that cancels the total of the latest two or more open slips in the issue numbers is
  their correction, taking the fewest that will do. Older slips, and slips of the volume, stay open. A
  jump at a usual restart is no such recount.
- The last issue before a restart, or of the listing, is a correction and not a misprint if its number
  cancels an earlier slip of that count, and makes no loss.
- A new volume's no. 1 is believed, even if the next issue repeats it.
- In a paper with no volumes, a fall of ten or more at New Year is a restart if that's the smaller slip.
  So is one within two weeks of the anniversary of a nearby restart, unless they've just restarted.
- A lone volume that doesn't restart the numbers, where those around it do, is a slip. So is a lone
  restart with no new volume.
- If either the date or the number could be wrong, the one that looks like a typo is blamed, and the
  number if both do. An issue that neither can place "fits nowhere", and fills no gap.
- An issue whose date isn't real, and looks like none that it could have, fills the one gap that lacks its
  volume and number, as a possible doubtful date, even if other years hold that number. If several gaps
  do, or its date looks equally like a day in two, it fits nowhere and they all stand.
- A possible gap lacks the numbers that its days could hold: those between its neighbors', or at a restart
  the rest of the old count, the start of the new one and any whole volume or year between them.
- An issue that its number could place isn't moved onto the date of another doubtful one, unless the two
  have each other's dates.
- An issue whose number is misprinted or unread stays in the volume that it's listed under, if a number
  there fits, and a double issue stays one.
- A run of issues that agree with each other is misdated if most of them fit a longer run, under dates
  like their own. That's in its gaps, or within two months of an end that faces a silence of over a year.
  An end only counts if one of their listed dates is off its weekdays.
- With no volumes, the issues at an end are cut off if they're the lesser part, and more issues than that may
  be missing between them and the rest, at a restart or over more than 62 days. If each fits a gap, or they
  count straight on at the far end, they're misdated, unless another issue is listed on the day that they'd take.
  More than six, with successive numbers among them, are believed if all are on the paper's weekdays.
- With no volumes, an issue that's dated over 500 years from the rest takes a date like its own, or else is
  placed as if it had none. With volumes, no undated issue is put more than a year into so long a silence.
- An issue on the wrong weekday has a doubtful date if an ordinary publishing day is free for it.
  Otherwise it's an extra.
- Pages that have a different date or number, and just fill what an issue lacks, belong to that issue.
  But they're a whole issue if they run straight on from an earlier date's, into an issue that's no
  longer, or if both parts are in sequence under their own dates. A different date must look like the
  issue's, unless it's impossible and just one issue of that number could take them.
- A part with another issue's date and its own number is an issue itself, if it looks whole and both can be
  placed or are lacked by a gap. It looks whole if it's as long as most of the seven to each side, or if the
  next number's pages go straight on from it and it isn't just that issue's front.
- Under a blank date, two numbers are always two issues. Under any other that isn't real, they're only one
  if the lesser part doesn't look whole, and one of them has no place.
- Where page numbers run on, pages that adjoin an issue's belong to it if they have its date and no
  number. With a number, they must be a lone page, or make it as long as most of the seven to each side.
- An issue is short if three quarters of the eight nearest on its weekday end at one later page, or
  if it ends on an odd page and most of them don't. Where page numbers run on, only an issue with an
  open end is judged so, by its length from first page to last, which leaves out its supplements.
- Where page numbers start again, with no counted loss or hidden restart just before, the issue begins at
  page 1.
- Pages between two neighbors are missing from one of them if their numbers are unbroken and hide no
  possible gap, or slip with no empty publishing day between them but usual holidays. Any other end is open,
  unless the page numbers go straight on across it.
- A short issue's pages are named at its open end, or at the back if both are open. Pages that are
  reported at its other end count toward its length.
- A supplement that starts after page 2 is paged as a part of that day's issue. Its own pages are
  only checked for holes, and its date only for being a real one.
- Where page numbers run on, a page is scanned if anything holds it before they start again or fall for
  good: another issue, a supplement that starts after page 2, or an issue that fits nowhere and has
  that volume, number or date. So a leaf whose numbers were also used a few issues away is missed.
- Such a supplement also goes with a misdated issue that's listed under the same date. If its date is
  impossible and page numbers run on, it holds its pages in every run that has its volume or its year,
  or else in all of them. If they don't run on, it fills each issue whose date looks like its own.
- Page numbers start again when they fall by half or more, either at a turn of the numbering or to
  within an issue's length of page 1. Lost issues allow a smaller fall. Any other is a slip or a typo.
- Page numbers are taken to run on where most steps between the nearest ten issues say so. A step does
  if they rise, or if the earlier issue begins past twice its own length and the later one does too or
  lies wholly below it. Any other turn of the numbering has no say, unless issues are lost there and
  the next still begins at page 1 or 2. They also run on through any three issues that go straight on.
  Just two, among issues that are paged from 1, are read as one of them lacking its first pages.
