# Notes

## Open questions about the spec
None.

## Rules that must always hold
1. When a serial was retested, only its latest result counts. The exceptions are the four things that
   `--watch` adds, which go by first tests: the watch list, its count in the subject, the table by
   tool and first-test-failures.csv.
2. The failure counts in the failure table add up to the number of failing rows counted.
3. failing-rows.csv lists exactly those rows.
4. A row that can't be read is listed separately, and never dropped.
5. A tool is flagged if and only if one of its cavities failed on three consecutive serials, in the
   order that tool crimped them, which is [that cavity's own](#the-order-of-crimping-and-flags). With
   `--tool`, this holds of that tool, and rule 11 of the others.
6. The lead gets the engineer's notes undamaged, with the report unchanged, or gets nothing. What
   `--watch` adds to the text is part of the report.
7. One run sends at most one mail, and says that it was sent only if the relay accepted it.
8. A cavity is on the watch list if and only if it has a stretch with at least K failures. No later
   row for the same serial and cavity changes the list, Tested or Failed. With `--tool`, this and
   rule 9 hold of that tool's first tests.
9. Each first test counts once. Tested adds up to their number, and Failed to the rows of
   first-test-failures.csv, which are exactly the failed first tests.
10. `--watch` never changes a flag, the failure table or the other sheets.
11. With `--tool`, no other tool is flagged, watched or counted in a table.
12. No mail is sent for a `--tool` name that no readable row has.
13. The failures counted and those said not to be counted add up to the readable failing rows, or with
    `--tool` to that tool's.

## Other rules

### Reading the file
- Each run reports on the whole file and remembers nothing, so a run of failures that spans two
  days' files isn't seen, and today's retest of yesterday's harness is a first test.
- A row is one line, and every line is read alone, by the first header. Blank lines aren't rows, but a
  line of only separators is one. A second header and the parts of a cell with a line break are listed
  as unreadable. But rows below a header with another order are misread, and a line inside a cell
  counts if it looks like a row.
- The separator is a comma, a semicolon, a tab or a bar, whichever splits the header into our columns.
- Column names, PASS and FAIL can be in any case. Serials, connectors, cavities and tools are compared
  exactly, apart from spaces and invisible characters around them, so `03` isn't `3`. Nothing warns of
  names that look alike, so a failing row with `t7`, or with a zero-width space inside `T7`, can cost T7
  its flag.
- The `crimped_at` column can have a space, a hyphen or nothing in place of its underscore, and the
  sheets keep the name as it's written. Two such columns exit with 2. A column with any other name
  isn't read as times, and only the mail's sentence on the order shows that.
- A row is unreadable if it isn't UTF-8 or CSV, has more or fewer cells than the header, has another
  result or a bad time, or has a blank or a control character in a column that we use. A time has to
  have its hour and minute. A flaw in a column that we don't use, such as a stray quote or a µ in
  Windows-1252 in a note, sets the whole row aside too.
- An unreadable row takes no part in the findings, since any of its cells may be wrong: it doesn't
  replace an earlier result, give its serial a place in a tool's order, or count as a first test. So
  an unreadable PASS between failures can flag a good tool, and an unreadable FAIL can hide a flag or
  a cavity to watch. The mail warns that the findings may change, and quotes the start of the first 20.
- A last row with no line ending counts, but the mail warns that it may have been cut off. There's no
  warning if the last column is the result, since part of a PASS or a FAIL is unreadable. A file that's
  cut at the end of a line gets none either, though the lost rows can hide a flag.

### Cavities and retests
- A cavity is a position in one connector, so position 3 of J1 isn't position 3 of J2.
- A retest replaces the results of only the cavities that it tested, so a partial retest can't hide a
  failure that nobody looked at again.
- A retest replaces the earlier result even if another tool made the new crimp. A failure counts
  against the tool in its own row.
- The latest result is the last in the file, whatever its crimp time. So a file that's sorted newest
  first counts the oldest result, and has the newest as its first test, with no warning.
- Any rows with the same serial and cavity are taken for retests. So are serials that Excel rounded or
  that the scanner wrote as `NOREAD`, two part numbers that share serials, and two wires in one cavity.
  Those can hide a flag, and only the paragraph below shows it.
- Right after the failure table, or "No failures were counted.", a paragraph gives the number of
  readable FAIL rows that a later readable row replaced, whatever that row's result or tool. With
  `--tool`, it's of the replaced rows that name that tool. With none, it's left out. It's a line of the
  report, and isn't in the subject.

### The order of crimping, and flags
- If the file has a `crimped_at` column, its times give the order in which a tool crimped its serials.
  Otherwise it's the order in which they first appear with that tool, which is wrong if harnesses
  overtake each other on the way to the tester. The mail says which was used.
- For flags, each cavity has its own order of the tool's serials. A serial goes by the tool's earliest
  crimp of that cavity on it, or by its earliest of any cavity if it crimped only others. Between equal
  times, the serial with the tool's earliest crimp of any cavity comes first, and then the file's order
  of those crimps decides. So times that are only to the minute can hide a flag, though the mail says
  that they gave the order.
- A rework doesn't move a serial. So three harnesses that are reworked one after another, and all fail
  again, flag nothing if they were first crimped apart.
- Crimp times are trusted as they're written, to the millisecond, and one with no offset is UTC. So the
  order is wrong, for flags and for the watch list, and with no warning, if only some of a tool's times
  have an offset, if local times span the hour when clocks go back, or if an unset time is written as
  `0001-01-01 00:00`.
- A serial that lacks a cavity breaks that cavity's run of failures, if the tool crimped any other
  cavity of it. On a line that alternates two kinds of harness, a cavity that only one of them has is
  then never flagged, though it's in the failure table and can be on the watch list.

### Watching first tests
- `--watch K/N` takes digits, with 2 ≤ K ≤ N ≤ 999, and leading zeros are allowed. Any other value
  exits with 2, names `--watch`, and sends nothing. If no row is readable, the option adds nothing.
- A *first test* is the file's first readable row for a serial and cavity, whatever its crimp time. It
  counts for the tool in that row. A failed one is *repaired* if the latest result for that serial and
  cavity is PASS, by any tool.
- The first tests of one tool and cavity go in the order of their own crimp times, or the file's order
  where times are equal or absent. Serials without that cavity play no part. A *stretch* is N
  consecutive ones, or all if there are fewer.
- The watch list follows the flags, and has flagged cavities too. Each line gives the stretch with the
  most failures, the earliest on a tie, with its first and last serials, and then all the first tests
  of that tool and cavity. The most failures in a stretch come first, and ties go as in the failure
  table. With none, it says "No cavity to watch."
- The table by tool comes just before the sentence on the order of crimping. Each tool with a first
  test has a row of Tested, Failed, Repaired and Rate, and a Total row follows. Rate is Failed over
  Tested, as a percentage with two decimals, halves rounded up. The highest exact rate comes first,
  and ties go by tool as in the failure table. Counts are written like 1,200, here and in the list.
- first-test-failures.csv is attached last, even if it has only its header. It has the failed first
  tests in the file's order, written like failing-rows.csv, with the latest result, PASS or FAIL, in a
  column `latest` after `line`.
- The subject has the number of cavities to watch, even 0, after the failures and before any
  unreadable rows.

### A mail about one tool
- `--tool NAME` keeps only that tool's part of the flags, the failure table, the watch list, the table
  by tool and both sheets of failures. The totals are the tool's, and the line numbers the file's.
- Retests and first tests are still found in the whole file, so the tool's findings are the same as in
  the whole day's mail. A failure that another tool's row retested doesn't count, that row decides
  whether it was repaired, and the tool's retest of another's crimp isn't a first test.
- The subject and the first line have "for NAME" after the file's name, and their counts are the
  tool's. The rows read are the readable rows that name it, including any that a retest replaced.
- Every unreadable row is still listed and counted in the subject, and a last row that may have been
  cut off still gets its warning, whichever tool they seem to name.
- NAME is compared exactly as it's typed, with any spaces around it. If no readable row has it, the run
  exits with 2 and names `--tool`, and no mail is printed, edited or sent. So it does if the option is
  given twice. A tool with no failures is still mailed, so if one passing row has the slip `t7`,
  `--tool t7` mails a clean report of that row.
- If the tool has no first test, as a hand tool for repairs may not, the table by tool has just its
  Total row, of zeros, with `-` as the Rate.

### The mail
- The failure table has the most failures first. Ties go by tool and then connector, character by
  character, so T10 is before T9, and then by position, where 9 is before 10.
- Each cavity that flags a tool is shown with its first three consecutive serials. The lines go by
  the tool's earliest crimp, then by its earliest crimp on the line's first serial, and then by where
  that serial's failure is in the file.
- A day with no failures is still mailed. If no row could be read, the subject says so.
- In the sheets, a `'` goes before a cell that a spreadsheet would run as a formula or change to a
  number. A code such as MAR12 gets none, so Excel may show it as a date.
- A `'` can go inside a cell too, after a separator in it. The note `a,=1` is attached as `a,'=1`, and
  the unreadable line `H2,J1,-3,=x` as `H2,J1,'-3,'=x`, so take them out before pasting a row back.
- Notes go out unmarked, so one can read "No tool is flagged.", or look like a row of a table that the
  total leaves out.
- If a note has bytes that aren't UTF-8, or the character U+FFFD, the edited draft is printed, nothing
  is sent, and the run exits with 1 and says "UTF-8". A U+FFFD in the report's own lines is no reason to
  refuse, but a changed or second copy of such a line is a note. If a line of the report was lost too,
  the message gives both reasons.
- An editor that saves `?` for a character that its encoding lacks can't be told from one where `?` was
  typed, so that note is sent.
- The editor shares standard output, so `--edit > copy.txt` sends its screen to the file.
- The mail has one recipient, and sending is tried once.
