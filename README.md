# crimp-mailer

At a wire harness plant, the continuity tester writes a row for each cavity that it tests. At the end
of a shift, a quality engineer runs crimp-mailer on that file, to tell the line lead which crimp tools
are making bad crimps. The mail counts the failures by tool and cavity, and has the failing rows as an
attached sheet. It *flags* a tool if one of its cavities has a *streak*, which means that it failed on
three consecutive serials.

## An example

Build the program, and keep the files in out/ together:

    stet release -o out/crimp-mailer

[example.csv](example.csv) is a short day's file:

    serial,connector,cavity,tool,result
    H101,J1,3,T7,FAIL
    H101,J2,1,T9,FAIL
    H102,J1,3,T7,FAIL
    H102,J2,1,T9,FAIL
    H103,J1,3,T7,FAIL
    H103,J2,1,T9,FAIL
    H102,J2,1,T9,PASS
    H104,J1,3,T7

A dry run prints the mail's text, and sends nothing:

    out/crimp-mailer example.csv --dry-run

It prints:

    Crimp faults in example.csv: 7 rows read.

    1 tool is flagged, for a cavity that failed on three consecutive serials:
    - T7: J1 cavity 3 failed on H101, H102 and H103

    Only the latest result of a retest counts. The failing rows are in failing-rows.csv.

    Tool   Connector  Cavity  Failures
    T7     J1         3              3
    T9     J2         1              2
    Total                            5

    1 failing row isn't counted, as a later row has the same serial and cavity.

    The order of crimping was taken to be the order in which the serials were first tested.

    1 row couldn't be read, and may change the findings above. See unreadable-rows.csv.
    - Line 9, as it has 4 cells, and the header has 5: H104,J1,3,T7

T9 failed three times too, but H102 passed its retest, so T9 isn't flagged. The last row has no result,
so it's listed apart.

## Sending the mail

Name your plant's mail relay, the lead and yourself:

    export SMTP=mail.plant.example:587
    out/crimp-mailer example.csv --to lead@plant.example --from qe@plant.example

The lead gets the text above, with failing-rows.csv and unreadable-rows.csv attached, and this subject:

    Crimp faults in example.csv: 1 tool flagged, 5 failures, 1 unreadable row

The relay has to offer TLS. For one on this machine, `--no-tls` does without. If the relay needs a
login, set `SMTP_LOGIN` to `user:password@HOST`, with the relay's host.

To add notes first, give `--edit`, which opens the draft in `$VISUAL` or `$EDITOR`. Add notes anywhere,
on lines of their own. Nothing is sent if you add none, if you change or remove a line of the report,
or if a note isn't UTF-8 or has the character �.

The mail's text is printed on standard output before it's sent. If it can't be printed, nothing is sent,
and a draft that you edited goes to standard error.

The program exits with 0 if the relay accepted the mail, 1 if nothing was sent, 2 for a bad file, option
or setting, and 3 if the relay may have taken the mail but didn't confirm it. It waits up to ten minutes
for that. If you stop it meanwhile, it says nothing, and the mail may still arrive.

## The tester's file

The file is UTF-8 CSV. Its first line names the columns `serial`, `connector`, `cavity`, `tool` and
`result` (PASS or FAIL), in any order. Other columns are passed on to the sheet.

Rows are in the order of testing, so the last row for a serial and cavity is its *latest* result. A
failing row is *counted* if it's the latest, and *replaced* if it isn't. The *failure table*, which
[SPEC.md](SPEC.md) calls the summary table, has only the counted ones. Rows can look like retests and
not be, as when Excel saves several serials as `2.70107E+11`, so the mail says how many were replaced.

An optional `crimped_at` column, with times such as `2027-01-07 06:30:00`, gives the order in which
each tool crimped its serials. Each cavity goes by its own times, since it may be crimped in a batch.
**Without that column, the order is taken to be the one in which the serials were first tested.** The
mail says which was used. The name can be in any case, with a space, a hyphen or nothing for its
underscore, as in `Crimped At`. Two such columns are refused. **No other name is read as times,** so
`Crimp Time` is just passed on, and only the mail's sentence on the order shows that.

[NOTES.md](NOTES.md) has the finer rules, and more cases in which a file can mislead the program.

## Watching first tests

Repairs can hide a worn tool, since a repaired failure isn't counted. So `--watch K/N`, such as
`--watch 3/10`, also reports on first tests. K and N are digits, with 2 ≤ K ≤ N ≤ 999.

A *first test* is the file's first readable row for a serial and cavity, and counts for the tool in
that row. A failed one is *repaired* if the latest result is PASS, by any tool. The option adds four
things to the mail, unless no row can be read:
- **A watch list** has the cavities that failed at least K times in a *stretch*, which is N
  consecutive first tests of one tool and cavity, or all of them if there are fewer. They go by their
  own crimp times, or else by the file's order. Each line shows the worst stretch, and then the totals:

      1 cavity to watch, for at least 3 failures in 10 first tests:
      - T7: J2 cavity 5 failed 9 of 10, from H170 to H188, and 17 of 600 in all

- **A table by tool** shows how many first tests each had, how many failed, how many of those were
  repaired, and the rate of failure.
- **The sheet first-test-failures.csv** has the failed first tests, each with its latest result.
- **The subject** gives the number of cavities to watch.

## A mail about one tool

To ask for a tool to be serviced, add `--tool NAME`. The flags, the failure table, failing-rows.csv and
all that `--watch` adds then have only that tool's rows. The subject and the first line name it, and
their counts are the tool's:

    Crimp faults in example.csv for T7: 1 tool flagged, 3 failures, 1 unreadable row
    Crimp faults in example.csv for T7: 3 rows read.

- Retests and first tests are still found in the whole file, so a failure that another tool retested
  is among the replaced ones. The sheets keep the file's own line numbers.
- Every unreadable row is still listed, and counted in the subject, since it may be this tool's.
- Names are compared exactly, so `t7` isn't `T7`. If no readable row names the tool, the run exits
  with 2, and no mail is printed or sent. A tool with no failures is still mailed.
- With `--watch`, a tool that has only retests gets just a Total row of zeros, with `-` as its Rate.

## What's proved, and what's tested

The proofs cover every run that doesn't crash and isn't stopped. They share these limits:
- The findings go by readable rows alone. So an unreadable row can hide a failure or a flag, and an
  unreadable retest doesn't replace the earlier result.
- They trust the file's order and its crimp times, as [described above](#the-testers-file). If those
  are wrong, so are the findings.
- With `--tool`, the findings are worked out from the whole file, and only that tool's are kept.

### Proved
- **Reading.** A file is read if its first line names our columns once each, separated by commas,
  semicolons, tabs or bars. Each line below it, unless it's blank, becomes either one result or one
  unreadable row, in the file's order. A result has just what its line says. A line is set aside only
  if it can't be read, and keeps its whole text, apart from any bytes that aren't UTF-8.
- **A cut-off file.** If the last row was read and has no line ending, the mail's text warns that it
  may have been cut off, unless the last column is the result. A cut at the end of a line isn't seen.
- **Retests.** The counted failures are exactly the failing rows with no later row for the same
  serial and cavity. If any were replaced, the mail's text has their number, and the two
  numbers add up to all the failing rows, or with `--tool` to that tool's.
- **The failure table.** It has a row for each tool and cavity with counted failures, and the right
  number of them. The numbers add up to its total, which is the number of counted failures.
- **Flags.** A tool is flagged if and only if one of its cavities has a counted failure on three
  consecutive serials of that tool. For each cavity, a serial goes by the tool's earliest crimp of that
  cavity on it. One without that cavity goes by the tool's earliest crimp on it, and breaks a streak.
  The list of flags names just the cavities with a streak, each with the serials of one.
- **The mail.** It's addressed to the lead alone, and reports on the file that was named. Its text has
  that table, those flags and the number of any unreadable rows. Its sheets have exactly the counted
  failures and the unreadable rows. A cell is unchanged, except that it may gain a `'` at its
  start or inside it. If any result was read, the subject has the numbers of flagged tools and failures.
- **The watch list.** A cavity is on it, once, if and only if it has a stretch with at least K
  failures. Its line has the stretch with the most, the earliest on a tie, and the right totals. A
  retest never changes which cavities are listed, their lines, Tested or Failed.
- **The table by tool.** Each serial and cavity has one first test. Each tool with any has the right
  Tested, Failed and Repaired. Tested adds up to the number of first tests, and Failed to the rows of
  their sheet.
- **The mail with `--watch`.** If any result was read, its text also has that list and that table, and
  its subject has the number of cavities to watch. Its last sheet has exactly the failed first tests,
  in the file's order, with their latest results. The flags, the failure table and the other sheets
  are the same as without the option.
- **One tool.** With `--tool`, no other tool is flagged, watched, counted in a table or listed in a
  sheet of failures. The subject and the report's first line name the tool, and that line has the
  number of readable rows that name it. The name is refused if and only if no readable row has it,
  and then no mail is sent.
- **Notes.** With `--edit`, the mail's text has every line of the report, in order, and the words of
  every note. An edited draft is accepted if and only if the report's lines are there, a line was
  added, and no note has a �. Blank lines and the spaces around a line don't count. Once the editor has
  returned the notes, they're written to standard output, or failing that to standard error. Nothing
  checks what a note says, so one can look like a line of the report.
- **Sending.** A run sends at most one mail, and a dry run sends none. Any other run that gets past
  its options exits with 0 if and only if the relay accepted the mail, and only then says "sent to". If
  it's unknown whether the relay took it, the exit code is 3.

The proofs rely on Stet's libraries, such as for what CSV is and what the relay answered. Those about
the mail stop where it's handed to the library that sends it.

### Only tested
- **Reading.** Tests check that the spaces are taken off a cell, and that a `crimped_at` cell becomes
  the right time. The proofs take both as given.
- **Options.** Tests check that K and N are read from the command line, that `--tool` can't be given
  twice, and that a refused `--tool` prints no mail and opens no editor.
- **Order and layout.** Tests check that the tables line up, and that their rows, the flags, the watch
  list and the paragraphs come in the right order. They also check that a flag shows its cavity's
  *first* streak.
- **The rest of the text.** Tests check the Rate column, the subject's count of unreadable rows, the
  reasons and quotes for those rows, and the sentence on where the order of crimping came from. They
  also check the other wording, and that the text says nothing more.
- **Notes.** Tests run the program with an editor. They check that each note keeps its place and its own
  line, that the editor's instructions aren't sent, and that bytes which aren't UTF-8 come back as �,
  and so are refused.
- **The mail.** Tests check that it's from the `--from` address, that it's encoded properly, and that
  its HTML version shows the same as its text. They also check that a `'` goes before a cell that a
  spreadsheet would run as a formula or change to a number.
- **Printing and sending.** Tests check that what's printed is the mail's text, that a dry run has the
  right exit code, and that a failure gets the right one of 1 and 2. The talk with the relay isn't
  proved, so it's only tested that a run with nothing wrong does send its mail.

The built program's mail is compared with a plain model on random days, with and without `--watch` and
`--tool`, and with neither on one of 500,000 rows. The tests try TLS and logins only with a simulated
relay, and the editor only with shell scripts in its place.

## Time and memory

A million rows take about two seconds and 1.3 GB, or up to seven seconds and 2.3 GB if they all fail,
however many cavities they have. With `--watch`, that's about four seconds and 2 GB, whatever N is, or
up to ten seconds and 2.9 GB. `--tool` adds little or nothing.

## Changing the program

Start at src/main.stet, which reads the file, makes a `Report` and sends it. The rule for flags is in
src/streaks.stet, and the order that it goes by is defined in src/crimp_order.stet. A module's tests are
beside it, src/end_to_end/ has tests of the whole command by subject, and the scripts in test/ try the
built program. To check a change, run:

    stet prove --thorough
    stet test --thorough --scripts
