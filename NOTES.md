# Notes

## Open questions about the spec
1. **What gives the order in which a tool crimped its serials?** None of the five things that the
   tester writes does. If the file has a `crimped_at` column, its times give the order. Otherwise we
   take the order in which the serials first appear with that tool, which is wrong if harnesses
   overtake each other on the way to the tester. The mail says which was used.
2. **Is position 3 of J1 the same cavity as position 3 of J2?** We say no: a cavity is a position
   in one connector, both in the table and for flags.
3. **Does a retest replace all of a serial's results, or only those of the cavities that it
   tested?** Only those. Nothing in the file marks where a test starts, and this way a partial
   retest can't hide a failure that nobody looked at again.
4. **Does a serial that lacks the cavity break a run?** Yes, if the tool crimped any other cavity of
   it, since the spec counts the tool's consecutive serials. On a line that alternates two kinds of
   harness, a cavity that only one of them has is then never flagged, though it's in the table.
5. **Does crimping a serial again give it a new place in the tool's order?** We say no: its first
   crimp by that tool, of any cavity, decides. So three harnesses that are reworked one after another,
   and all fail again, flag nothing if they were first crimped apart. The alternative is to place each
   failure by its own crimp.
6. **Can crimp times be trusted as they're written?** We say yes, and take one with no offset as UTC.
   So the order is wrong, with no warning, if only some of a tool's times have an offset, if local
   times span the hour when clocks go back, or if an unset time is written as `0001-01-01 00:00`. The
   alternative is to be told the plant's zone and the day, and list the times that don't fit.
7. **Should an unreadable row still hold its serial's place?** We say no, since any of its cells may
   be wrong. So an unreadable PASS between failures can flag a good tool, and an unreadable FAIL can
   hide a flag. The mail warns that the findings may change.
8. **Should the lead be able to tell notes from the report?** Notes go out unmarked, so one can read
   "No tool is flagged.", or look like a row of the table that the total leaves out. The alternative
   is to put a mark before each added line, or to move them all under a heading.
9. **Can a file have a second header, or a cell with a line break?** We say no, and read every line
   alone, by the first header. The odd lines are listed as unreadable, but rows below a header with
   another order are misread, and a line inside a cell counts if it looks like a row.

## Rules that must always hold
1. When a serial was retested, only its latest result counts.
2. The failure counts in the table add up to the number of failing rows counted.
3. The attached sheet lists exactly those rows.
4. A row that can't be read is listed separately, and never dropped.
5. A tool is flagged if and only if one of its cavities failed on three consecutive serials, in the
   order that tool crimped them.
6. The lead gets the engineer's notes with the report unchanged, or gets nothing.
7. One run sends at most one mail, and says that it was sent only if the relay accepted it.

## Other rules
- Each run reports on the whole file and remembers nothing, so a run of failures that spans two
  days' files isn't seen.
- A row is one line, so a quoted cell can't hold a line break. Blank lines aren't rows, but a line
  of only separators is one.
- The separator is a comma, a semicolon, a tab or a bar, whichever splits the header into our columns.
- Column names, PASS and FAIL can be in any case. Serials, connectors, cavities and tools are compared
  exactly, apart from spaces and invisible characters around them, so `03` isn't `3`.
- A row is unreadable if it isn't UTF-8 or CSV, has more or fewer cells than the header, has another
  result or a bad time, or has a blank or a control character in a column that we use. A time has to
  have its hour and minute.
- An unreadable row takes no part in the findings: it doesn't replace an earlier result, or give its
  serial a place in a tool's order. The mail warns of that, and quotes the start of the first 20.
- A last row with no line ending counts, but the mail warns that it may have been cut off. There's no
  warning if the last column is the result or one that we don't use, where a cut can't mislead.
- A retest replaces the earlier result even if another tool made the new crimp. A failure counts
  against the tool in its own row.
- A serial keeps the place in a tool's order that its first crimp by that tool gave it, whatever
  happens to it later. Times that are equal to the millisecond go by the file's order, and a time
  with no offset is UTC.
- The table has the most failures first. Each cavity that flags a tool is shown with its first three
  consecutive serials.
- A day with no failures is still mailed. If no row could be read, the subject says so.
- In the sheets, a `'` goes before a cell that a spreadsheet would run as a formula or change to a
  number. A code such as MAR12 gets none, so Excel may show it as a date.
- Notes have to be saved as UTF-8. Any other bytes are sent as U+FFFD.
- The mail has one recipient, and sending is tried once.
