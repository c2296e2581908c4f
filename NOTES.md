# Notes

[README.md](README.md) defines the words that are used here, such as *counted*, *streak* and *stretch*.

## Open questions about the spec
None.

## Rules that must always hold
1. When a serial was retested, only its latest result counts. The exception is what `--watch` adds,
   which goes by first tests, and never changes a flag, the failure table or the other sheets.
2. Each readable failing row is either counted or replaced. The failure table adds up to the number of
   counted rows, failing-rows.csv lists exactly those, and the mail gives the number of any others.
3. A row that can't be read is listed separately, and never dropped.
4. A tool is flagged if and only if one of its cavities failed on three consecutive serials, in the
   order that tool crimped them, which is [that cavity's own](#the-order-of-crimping).
5. A cavity is on the watch list if and only if it has a stretch with at least K failures.
6. Each first test counts once, and no retest changes the watch list, Tested or Failed. Tested adds up
   to the number of first tests, and Failed to the rows of first-test-failures.csv, which are exactly
   the failed ones.
7. With `--tool`, rules 2, 4, 5 and 6 hold of that tool's rows, and its findings are the same as in the
   whole day's mail. No other tool is flagged, watched or counted in a table, and no mail is sent for
   a name that no readable row has.
8. The lead gets the engineer's notes undamaged, with every line of the report unchanged, or gets
   nothing.
9. One run sends at most one mail, and says that it was sent only if the relay accepted it.

## Other rules

### Reading the file
- Each run reports on the whole file and remembers nothing. So a streak that spans two days' files
  isn't seen, and today's retest of yesterday's harness is a first test, which can lower the Rate.
- A row is one line, and every line is read alone, by the first header. Blank lines aren't rows, but a
  line of only separators is one. A second header and the parts of a cell with a line break are listed
  as unreadable. But rows below a header with another order are misread, and a line inside a cell
  counts if it looks like a row. The mail lists neither of those.
- Column names, PASS and FAIL can be in any case, and the sheets keep them as they're written.
- Serials, connectors, cavities and tools are compared exactly, apart from spaces and invisible
  characters around them, so `03` isn't `3`. Nothing warns of names that look alike. A failing row with
  `t7`, or with a zero-width space inside `T7`, can cost T7 its flag, and if one passing row has `t7`,
  `--tool t7` mails a clean report of that row.
- A row is unreadable if it isn't UTF-8 or CSV, has more or fewer cells than the header, has another
  result or a bad time, or has a blank or a control character in a column that we use. A time has to
  have its hour and minute. A flaw in a column that we don't use, such as a stray quote or a µ in
  Windows-1252 in a comment, sets the whole row aside too.
- An unreadable row doesn't give its serial a place in a tool's order, since any of its cells may be
  wrong. So an unreadable PASS between failures can flag a good tool, and an unreadable FAIL can hide a
  cavity to watch. The mail warns that the findings may change, and quotes the start of the first 20.
- A last row with no line ending counts, though it may have been cut off. If the last column is the
  result, it needs no warning, since part of a PASS or a FAIL is unreadable. The rows that are lost when
  a file is cut at the end of a line can hide a flag.

### Cavities and retests
- A cavity is a position in one connector, so position 3 of J1 isn't position 3 of J2.
- A retest replaces the results of only the cavities that it tested, so a partial retest can't hide a
  failure that nobody looked at again. It does so whatever its result, and even if another tool made
  the new crimp. A failure counts against the tool in its own row.
- Crimp times play no part in which result is the latest, or which is the first test. So a file that's
  sorted newest first counts the oldest result, and has the newest as its first test, with no warning.
- Serials that Excel rounded or that the scanner wrote as `NOREAD`, two part numbers that share serials,
  and two wires in one cavity are all taken for retests. That can hide a flag, and only the number of
  replaced failures shows it.

### The order of crimping
- Without crimp times, serials go by their first row with that tool. That's wrong if harnesses overtake
  each other on the way to the tester, and can hide a flag.
- Between equal times, the serial with the tool's earliest crimp of any cavity comes first for flags,
  and then the file's order of those crimps decides. So times that are only to the minute can hide a
  flag, though the mail says that they gave the order.
- A rework doesn't move a serial. So three harnesses that are reworked one after another, and all fail
  again, flag nothing if they were first crimped apart.
- Crimp times are trusted as they're written, to the millisecond, and one with no offset is UTC. So the
  order is wrong, for flags and for the watch list, and with no warning, if only some of a tool's times
  have an offset, if local times span the hour when clocks go back, or if an unset time is written as
  `0001-01-01 00:00`.
- Since a serial that lacks a cavity breaks its streak, one repair of another cavity on an old harness
  can hide a flag. On a line that alternates two kinds of harness, a cavity that only one of them has is
  never flagged, though it's in the failure table and can be on the watch list.
- In a stretch, equal times go by the file's order, and serials without that cavity play no part.

### Options
- K and N may have leading zeros. A bad value of `--watch`, a refused NAME, or either option given twice
  exits with 2, and the message names the option. No mail is printed, edited or sent.
- NAME is compared as it's typed, with any spaces around it.

### The mail
- After the first line come the flags, the watch list, the failure table, the number of replaced
  failures, the table by tool, the sentence on the order of crimping, the unreadable rows and the warning
  of a cut. The number of replaced failures is left out if it's 0, and is never in the subject.
- With `--tool`, the rows read include any that a retest replaced, and a last row that may have been cut
  off gets its warning whichever tool it seems to name.
- Each cavity that flags a tool is shown with its first streak. The lines go by the tool's earliest
  crimp, then by its earliest crimp on the line's first serial, and then by where that serial's failure
  is in the file.
- The failure table has the most failures first. Ties go by tool and then connector, character by
  character, so T10 is before T9, and then by position, where 9 is before 10.
- The watch list has flagged cavities too. The most failures in a stretch come first, and ties go as in
  the failure table. With none, it says "No cavity to watch."
- The table by tool has the highest exact rate first, ties as in the failure table, and then a Total row.
  Rate is Failed over Tested, as a percentage with two decimals, halves rounded up. Counts are written
  like 1,200, here and in the watch list.
- In the subject, the number of cavities to watch, even 0, comes after the failures and before any
  unreadable rows.
- A day with no failures is still mailed. If no row could be read, the subject says so.
- Sending is tried once.

### The sheets
- first-test-failures.csv is attached even if it has only its header. It's written like
  failing-rows.csv, with the latest result, PASS or FAIL, in a column `latest` after `line`.
- A code such as MAR12 gets no `'` before it, so Excel may show it as a date.
- A `'` can go inside a cell, after a separator in it. The comment `a,=1` is attached as `a,'=1`, and the
  unreadable line `H2,J1,-3,=x` as `H2,J1,'-3,'=x`, so take them out before pasting a row back.

### The engineer's notes
- Notes go out unmarked, so one can read "No tool is flagged.", or look like a row of a table that the
  total leaves out.
- If a note isn't UTF-8, or has a U+FFFD, the run exits with 1 and says "UTF-8". If a line of the report
  was lost too, the message gives both reasons. A U+FFFD in the report's own lines is no reason to refuse,
  but a changed or second copy of such a line is a note.
- An editor that saves `?` for a character that its encoding lacks can't be told from one where `?` was
  typed, so that note is sent.
- The editor shares standard output, so `--edit > copy.txt` sends its screen to the file.
