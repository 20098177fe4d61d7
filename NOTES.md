# Notes
README.md explains the terms that are used here. Its limits list the cases where the program is known to fall short.

## Rules that must always hold
Rules 1 to 7 hold within each series.

1. A skipped date with unbroken issue numbers is never counted as a lost issue.
2. When numbers are missing and there are empty publishing days to hold them, that's reported. Nobody is sent to
   look for more issues than there were days to print them on.
3. No loss is hidden by a restart that makes a lost year's numbers look unbroken, by a supplied number, or by a guess
   between gaps for an undated issue.
4. An issue or page that was scanned is never called lost or missing. That includes one under a mistyped date or a
   misprinted number, if the listing can tell it from every other.
5. Any other hole among an issue's pages is listed. Where issues are all of one length, so is a leaf that's lost from
   one, wherever in the volume it stands. Where page numbers run on, no page is named twice.
6. A numbering slip that the printer carried forward is reported once, where it began.
7. Every finding comes with its evidence, and the order of the listing's rows doesn't change what's found.
8. Supplements never advance the count of regular issues, and never change a rank, a join or a move.
9. Every scanned issue and supplement is counted in just one series, and the first line's totals are the sums of theirs.
10. An issue or page that one series lacks is never hidden by what another holds, or by an edition with its own count,
    except by a move that's reported.
11. `--sunday` never overrides an edition that a row names.

## Other rules

### The listing and the CSV
- Within a series, rows with one date, volume and number are one issue, whatever editions they name, and a page that
  they repeat counts once. Two such issues that move to a series are also one, though each move is listed.
- With an edition column or `--sunday`, `--csv` quotes only the cells that need it, unless the row could hold a
  formula. With neither, a row with several reasons has all its cells quoted.

### Rhythms and holidays
- It takes about two months of a new weekday, or three of a dropped one, to make a period in the middle of a listing.
- Between the last issue of one rhythm and the first of the next, a misprinted or misdated issue can be on an old day
  or a new one. Lost ones are dated by the new rhythm, unless only the old has room.
- A usual holiday is a date, a weekday of a month or a day near Western Easter that the paper skipped in at least two,
  and two thirds, of the three times before and the three after that it was due.

### Gaps
- If more numbers are missing than there are empty days, the days count as lost and the rest is a slip. If it's over
  twice as many, or the number falls, the days are a possible gap and aren't counted. A number that's jumped over
  nothing but usual holidays is a slip, and not a loss.
- A gap's days due are those that its evidence gives, so they can leave out usual holidays. "A volume may be lost" has
  none.
- A loss includes the numbers that its summary gives. If they carry on into a new volume, they can be in either
  neighbor's, or any between.
- A possible gap lacks the numbers that its days could hold: those between its neighbors', or at a restart the rest of
  the old count, the start of the new one and any whole volume or year between them.
- Printed numbers span the empty days beside a supplied number if there's one on each side, with no restart or slip
  between, or a later one whose count goes back to before them. Otherwise the possible gap leaves out usual holidays,
  and names both issues as they're listed.

### Restarts
- A paper restarts nearby if its numbers fall by half at one of the two nearest turns on either side.
- If the numbers count on at the two nearest new volumes on each side (or New Years, with no volumes), and never fall by
  half among them, a jump is read as carrying on, however many days are empty.
- With no volumes, a fall of ten or more at New Year is a restart if that's the smaller slip. So is one within two weeks
  of the anniversary of a nearby restart, unless the numbers have just restarted.
- Numbers that count on by one may hide a restart if the paper restarts nearby, the later issue has a higher volume and
  comes over 62 days later, and the empty days could hold every number below its own. If either has no volume, it takes
  300 days. Any other silence between unbroken printed numbers is days off.
- A hidden restart is one possible gap, less usual holidays, or with no fixed weekday "a volume may be lost". In every
  other way it's a restart. The next volume is believed, so if it falls back later, the fall is the slip. No pages are
  missing for lying between the two issues, even if the page numbers start again.

### Slips
- A slip of just one issue is a misprint. A restart ends any slip in the numbers.
- A later slip that cancels an earlier one is its correction, however much later. Failing that, a jump that cancels the
  total of the latest two or more open slips in the issue numbers is their correction, taking the fewest that will do.
  Older slips, and slips of the volume, stay open. A jump at a usual restart is no such recount.
- The last issue before a restart, or of the listing, is a correction and not a misprint if its number cancels an
  earlier slip of that count, and makes no loss.
- A lone volume that doesn't restart the numbers, where those around it do, is a slip. So is a lone restart with no new
  volume.

### Misprinted and blank numbers
- If both an issue's date and its number look like typos, the number is blamed.
- A new volume's no. 1 is believed, even if the next issue repeats it.
- An issue whose number is misprinted or blank stays in the volume that it's listed under, if a number there fits, and a
  double issue stays one.
- An unnumbered issue is given a number up to a year beyond an end of the listing, and a misprinted one up to 62 days.
  Further out, the first fits nowhere and the second keeps its number.

### Wrong dates
- An issue on the wrong weekday has a doubtful date if an ordinary publishing day is free for it. Otherwise it's an
  extra.
- An issue that its number could place isn't moved onto the date of another doubtful one, unless the two have each
  other's dates.
- An issue whose date isn't real takes a day that looks like it, and fits nowhere if days in two gaps look equally like
  it. If none does, and it fills the one gap that lacks its volume and number, its doubtful date is only possible. It
  fills that gap even if other years hold the number.
- A run of issues that agree with each other is misdated if most of them fit a longer run, under dates like their own.
  That's in its gaps, or within two months of an end that faces a silence of over a year. An end only counts if one of
  their listed dates is off its weekdays.
- With no volumes, the issues at an end are cut off if they're the lesser part, and more issues than that may be missing
  between them and the rest, at a restart or over more than 62 days. If each fits a gap, or they count straight on at
  the far end, they're misdated, unless another issue is listed on the day that they'd take. More than six, with
  successive numbers among them, are believed if all are on the paper's weekdays.
- With no volumes, an issue that's dated over 500 years from the rest takes a date like its own, or else is placed as if
  it had none. With volumes, no undated issue is put more than a year into so long a silence.

### Parts of an issue
- Pages that have a different date or number, and just fill what an issue lacks, belong to that issue. But they're a
  whole issue if they run straight on from an earlier date's, into an issue that's no longer, or if both parts are in
  sequence under their own dates. A different date must look like the issue's, unless it's impossible and just one issue
  of that number could take them.
- Where page numbers run on, pages that adjoin an issue's belong to it if they have its date and no number. With a
  number, they must be a lone page, or make it as long as most of the seven to each side.
- A part with another issue's date and its own number is an issue itself, if it looks whole and both can be placed or
  are lacked by a gap. It looks whole if it's as long as most of the seven to each side, or if the next number's pages go
  straight on from it and it isn't just that issue's front.
- Under a blank date, two numbers are always two issues. Under any other that isn't real, they're only one if the lesser
  part doesn't look whole, and one of them has no place.

### Missing pages
- An issue is short if three quarters of the eight nearest on its weekday end at one later page, or if it ends on an odd
  page and most of them don't. Where page numbers run on, only an issue with an open end is judged so, by its length
  from first page to last.
- Pages between two neighbors are missing from one of them if their numbers are unbroken and hide no possible gap, or
  slip with no empty publishing day between them but usual holidays. Any other end is open, unless the page numbers go
  straight on across it.
- A short issue's pages are named at its open end, or at the back if both are open. Pages that are reported at its other
  end count toward its length.
- Page numbers are taken to run on where most steps between the nearest ten issues say so. A step does if they rise, or
  if the earlier issue begins past twice its own length and the later one does too or lies wholly below it. Any other
  turn of the numbering has no say, unless issues are lost there and the next still begins at page 1 or 2. They also run
  on through any three issues that go straight on. Just two, among issues that are paged from 1, are read as one of them
  lacking its first pages.
- Page numbers start again when they fall by half or more, either at a turn of the numbering or to within an issue's
  length of page 1. Lost issues allow a smaller fall. Any other is a slip or a typo. The issue then begins at page 1,
  unless a counted loss or a hidden restart comes just before it.
- Where page numbers run on, a page is scanned if anything holds it before they start again or fall for good: another
  issue, an inserted supplement, or an issue that fits nowhere and has that volume, number or date.

### Supplements
- An inserted supplement's own pages are only checked for holes. It also goes with a misdated issue that's listed under
  the same date.
- If its date is impossible and page numbers run on, it holds its pages in every run that has its volume or its year, or
  else in all of them. If they don't run on, it fills each issue whose date looks like its own.
- A supplement that names no edition of the listing is given its series after the moves, by its date as typed.

### Editions
- An edition's rank counts each date, volume and number once, however many pages it has.
- Volumes play no part in whether one edition's numbers leave a place for another's issue. A double issue is lower or
  higher only if both its numbers are.
- In keeping step, issues of one date are in order of number, and the days of both issues count. So two of one date can
  be two numbers apart, and two of successive dates four.
- An edition that joins one which has joined a third is in the series of both. If the first edition of all has no dated,
  numbered issue, the first that has one joins it.
- A move names the edition that the issue is listed under, or each of them if there are several, and not that edition's
  series. Pages that were joined to the issue from another date or number move with it. A double issue moves only if one
  loss includes both its numbers.

### `--sunday`
- Each row is filed by its own cell and its date as typed, even if others of its issue name an edition. The limit of 50
  editions is tested then, before anything is refiled.
- Nothing is refiled if `main` and `sunday` share a count. Nor is a row, if another of its date and number names the
  edition that it has.
- An issue or page that has no place by its own number is refiled if the other edition has one under a like date. If
  only the other has one, any date will do, unless it's on a free day of its own volume.
- Issues that agree with each other are refiled if most of them fit the other edition. Where they count on by one, or by
  one a week, that takes like dates and a gap with at most seven days to spare. Successive numbers within a week always
  stay.
- A supplement that names no edition follows the issues under its date, or those of them with its volume, if all were
  refiled. If its date isn't real, it also goes to the only one of the two that has its volume.
