# Notes

## Open questions
- The spec gives no file format. The listing is taken to be CSV with a row for each scanned page.
- The spec doesn't say how a supplement is known. It's taken to be marked in a `kind` column.
- When numbers restart with a new volume, they can't show whether the old volume's last issues were
  lost. Empty publishing days there are listed as a possible gap, and aren't counted as lost.

## Rules that must always hold
1. A skipped date with unbroken issue numbers is never counted as a lost issue.
2. A numbering slip that the printer carried forward is reported once, where it began.
3. Supplements never advance the count of regular issues.
4. When numbers are missing and there are empty publishing days to hold them, we're told. We're never
   sent to look for more issues than there were days to print them on.
5. An issue that we hold under a mistyped date or a misprinted number isn't reported as lost.
6. A page that was scanned is never called missing, and a hole among an issue's pages is always listed.
7. Every finding comes with its evidence, and the order of the listing's rows doesn't change what's found.
