# Notes

## Open questions about the spec
1. **What gives the order in which a tool crimped its serials?** None of the five things that the
   tester writes does. If the file has a `crimped_at` column, its times give the order. Otherwise we
   take the order in which the serials first appear with that tool, which is wrong if harnesses
   overtake each other on the way to the tester. The mail says which was used.
2. **Is position 3 of J1 the same cavity as position 3 of J2?** We say no: a cavity is a position
   in one connector, both in the table and for flags.
3. **Does a retest replace all of a serial's results, or only those of the cavities that it
   tested?** Only those. Nothing in the file marks where a test starts, and this way a partial
   retest can't hide a failure that nobody looked at again.
4. **Does a serial that lacks the cavity break a run?** Yes, if the tool crimped any other cavity of
   it, since the spec counts the tool's consecutive serials. On a line that alternates two kinds of
   harness, a cavity that only one of them has is then never flagged, though it's in the table.

## Rules that must always hold
1. When a serial was retested, only its latest result counts.
2. The failure counts in the table add up to the number of failing rows counted.
3. The attached sheet lists exactly those rows.
4. A row that can't be read is listed separately, and never dropped.
5. A tool is flagged if and only if one of its cavities failed on three consecutive serials, in the
   order that tool crimped them.
6. The lead gets the engineer's notes with the report unchanged, or gets nothing.
7. One run sends at most one mail, and says that it was sent only if the relay accepted it.

## Other rules
- Each run reports on the whole file and remembers nothing, so a run of failures that spans two
  days' files isn't seen.
- A row is one line, so a quoted cell can't hold a line break. Blank lines aren't rows, but a line
  of only separators is one.
- The separator is a comma, a semicolon, a tab or a bar, whichever splits the header into our columns.
- Column names, PASS and FAIL can be in any case. Serials, connectors, cavities and tools are compared
  exactly, apart from spaces and invisible characters around them, so `03` isn't `3`.
- A row is unreadable if it isn't UTF-8 or CSV, has more or fewer cells than the header, has another
  result or a bad time, or has a blank or a control character in a column that we use. A time has to
  have its hour and minute.
- An unreadable row takes no part in the findings: it doesn't replace an earlier result, or give its
  serial a place in a tool's order. The mail warns of that, and quotes the start of the first 20.
- A last row with no line ending counts, but the mail warns that it may have been cut off. There's no
  warning if the last column is the result or one that we don't use, where a cut can't mislead.
- A retest replaces the earlier result even if another tool made the new crimp. A failure counts
  against the tool in its own row.
- A serial keeps the place in a tool's order that its first crimp by that tool gave it, whatever
  happens to it later. Times that are equal to the millisecond go by the file's order, and a time
  with no offset is UTC.
- The table has the most failures first. Each cavity that flags a tool is shown with its first three
  consecutive serials.
- A day with no failures is still mailed. If no row could be read, the subject says so.
- In the sheets, a `'` goes before a cell that a spreadsheet would run as a formula or change to a
  number.
- The mail has one recipient, and sending is tried once.
