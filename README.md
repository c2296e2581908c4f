# crimp-mailer

Reads a day's harness continuity results, and mails the line lead a table of the failures by crimp
tool and cavity, with the failing rows as a CSV sheet. A tool is flagged if one of its cavities
failed on three consecutive serials. Rows that can't be read get a sheet of their own. With `--watch`,
it also reports on first tests, so that repairs don't hide a worn tool. With `--tool`, the mail is
about one tool.

## Running it

Build it with `stet release -o out/crimp-mailer`, and keep the files in out/ together.

    out/crimp-mailer example.csv --dry-run

    export SMTP=mail.plant.example:587
    out/crimp-mailer example.csv --to lead@plant.example --from qe@plant.example --edit

- The mail's text is printed on standard output. With `--dry-run`, nothing is sent. If it can't be
  printed, nothing is sent either, and a draft that you edited goes to standard error.
- `--edit` opens the draft in `$VISUAL` or `$EDITOR`. Add notes anywhere, on lines of their own.
  Nothing is sent if you add none, if you change or remove a line of the report, or if a note isn't
  UTF-8 or has the character �.
- `--watch K/N`, such as `--watch 3/10`, adds the [report on first tests](#watching-first-tests).
  K and N are digits, with 2 ≤ K ≤ N ≤ 999.
- `--tool NAME`, such as `--tool T7`, makes it a [mail about one tool](#a-mail-about-one-tool).
- `SMTP` is the mail relay, which has to offer TLS. For one on this machine, `--no-tls` does without.
  If the relay needs a login, set `SMTP_LOGIN` to `user:password@HOST`, with the relay's host.

It exits with 0 if the relay accepted the mail, 1 if nothing was sent, 2 for a bad file, option or
setting, and 3 if the relay may have taken the mail but didn't confirm it. It waits up to ten minutes
for that. If you stop it meanwhile, it says nothing, and the mail may still arrive.

## The tester's file

It's UTF-8 CSV, as in [example.csv](example.csv). The first line names the columns `serial`,
`connector`, `cavity`, `tool` and `result` (PASS or FAIL), in any order. Other columns are passed on
to the sheet. Rows are in the order of testing, so a serial's last row for a cavity is the one that
counts, except in what `--watch` adds. Rows can look like retests and not be, as when Excel saves
several serials as `2.70107E+11`, so the mail says how many failures were replaced:

    3 failing rows aren't counted, as a later row has the same serial and cavity.

An optional `crimped_at` column, with times such as `2027-01-07 06:30:00`, gives the order in which
each tool crimped its serials. Each cavity goes by its own times, since it may be crimped in a batch.
**Without that column, the order is taken to be the one in which the serials were first tested.**
The name can be in any case, with a space, a hyphen or nothing for its underscore, as in `Crimped At`.
Two such columns are refused. **No other name is read as times,** so `Crimp Time` is just passed on.
[NOTES.md](NOTES.md) has this and the other choices that the spec left open.

## Watching first tests

A *first test* is the file's first readable row for a serial and cavity, and counts for the tool in
that row. A failed one is *repaired* if the latest result is PASS, by any tool. `--watch K/N` adds:
- **A watch list,** of the cavities that failed at least K times in a *stretch*, which is N
  consecutive first tests of one tool and cavity, or all of them if there are fewer. They go by their
  own crimp times, or else by the file's order. Each line shows the worst stretch, and then the totals:

      1 cavity to watch, for at least 3 failures in 10 first tests:
      - T7: J2 cavity 5 failed 9 of 10, from H170 to H188, and 17 of 600 in all

- **A table by tool,** of how many first tests it had, how many failed, how many of those were
  repaired, and the rate of failure.
- **A sheet,** first-test-failures.csv, of the failed first tests, each with its latest result.
- **The number of cavities to watch,** in the subject.

If no row can be read, it adds nothing.

## A mail about one tool

To ask for a tool to be serviced, add `--tool NAME`. The flags, the failure table, failing-rows.csv and
all that `--watch` adds then have only that tool's rows. The subject and the first line name it:

    Crimp faults in day.csv for T7: 1 tool flagged, 3 failures
    Crimp faults in day.csv for T7: 4 rows read.

- Retests and first tests are still found in the whole file, so a failure that another tool repaired
  doesn't count, though it's among those said not to. The sheets keep the file's own line numbers.
- Every unreadable row is still listed, and counted in the subject, since it may be this tool's.
- Names are compared exactly, so `t7` isn't `T7`. If no readable row names the tool, the run exits
  with 2, and no mail is printed or sent. A tool with no failures is still mailed.
- With `--watch`, a tool that has only retests gets a Total row of zeros, with `-` as its Rate.

## What's proved, and what's tested

The rules below are proved for every run that doesn't crash and isn't stopped. They share these limits:
- The findings go by readable rows alone. So an unreadable row can hide a failure or a flag, and an
  unreadable retest leaves the earlier result standing.
- They trust the file's order and its crimp times, as [described above](#the-testers-file). If those
  are wrong, so are the findings.
- With `--tool`, the findings are worked out from the whole file, and only that tool's are kept.

Proved:
- **Reading.** A file is read if its first line names our columns once each, separated by commas,
  semicolons, tabs or bars. Each line below it, unless it's blank, becomes either one result or one
  unreadable row, in the file's order. A result has just what its line says. A line is set aside only
  if it can't be read, and keeps its whole text, apart from any bytes that aren't UTF-8.
- **A cut-off file.** If the last row was read and has no line ending, the mail's text warns that it
  may have been cut off, unless the last column is the result. A cut at the end of a line isn't seen.
- **Retests.** The failures that count are exactly the failing rows with no later row for the same
  serial and cavity. If there are other failing rows, the mail's text has their number, and the two
  numbers add up to all the failing rows, or with `--tool` to that tool's.
- **The failure table.** It has a row for each tool and cavity with failures that count, and the right
  number of them. The numbers add up to its total, which is the number of failures that count.
- **Flags.** A tool is flagged if and only if one of its cavities has a failure that counts on three
  consecutive serials of that tool. For each cavity, a serial goes by the tool's earliest crimp of that
  cavity on it. One without that cavity goes by the tool's earliest crimp on it, and breaks a run. The
  list of flags names just the cavities with such a run, each with three of its serials.
- **The mail.** It's addressed to the lead alone, and reports on the file that was named. Its text has
  that table, those flags and the number of any unreadable rows. Its sheets have exactly the failures
  that count and the unreadable rows. A cell is unchanged, except that it may gain a `'` at its
  start or inside it. If any result was read, the subject has the numbers of flagged tools and failures.
- **The watch list.** A cavity is on it, once, if and only if it has a stretch with at least K
  failures. Its line has the stretch with the most, the earliest on a tie, and the right totals. A
  retest never changes which cavities are listed, their lines, Tested or Failed.
- **The table by tool.** Each serial and cavity has one first test. Each tool with any has the right
  Tested, Failed and Repaired. Tested adds up to the number of first tests, and Failed to the rows of
  their sheet.
- **The mail with `--watch`.** If any result was read, its text also has that list and that table, and
  its subject has the number of cavities to watch. Its last sheet has exactly the failed first tests,
  in the file's order, with their latest results. The flags, the failure table and the other sheets
  are the same as without the option.
- **One tool.** With `--tool`, no other tool is flagged, watched, counted in a table or listed in a
  sheet of failures. The subject and the report's first line name the tool, and that line has the
  number of readable rows that name it. The name is refused if and only if no readable row has it,
  and then no mail is sent.
- **Notes.** With `--edit`, the mail's text has every line of the report, in order, and the words of
  every note. An edited draft is accepted if and only if the report's lines are there, a line was
  added, and no note has a �. Blank lines and the spaces around a line don't count. Once the editor has
  returned the notes, they're written to standard output, or failing that to standard error. Nothing
  checks what a note says, so one can look like a line of the report.
- **Sending.** A run sends at most one mail, and a dry run sends none. Any other run that gets past
  its options exits with 0 if and only if the relay accepted the mail, and only then says "sent to". If
  it's unknown whether the relay took it, the exit code is 3.

The proofs rely on Stet's libraries, such as for what CSV is and what the relay answered. Those about
the mail stop where it's handed to the library that sends it.

Only tested:
- Taking the spaces off a cell, and turning a `crimped_at` cell into a time. The proofs take both as
  given.
- That what's printed is the mail's text, and the exit code of a dry run.
- The subject's count of unreadable rows, and the sentence that says where the order of crimping came
  from.
- Reading K and N from the command line, and the Rate column.
- That a refused `--tool` prints no mail and opens no editor, and that giving it twice is refused.
- Lining up the tables, and the order of their rows, of the flags, of the watch list and of the
  paragraphs.
- That a flag shows its cavity's *first* run of three serials.
- The reasons and quotes for unreadable rows, the rest of the wording, and that the text says nothing
  more.
- That bytes which aren't UTF-8 come back from the editor as �, and so are refused.
- That each note keeps its place and its own line, and that the editor's instructions aren't sent.
- That a `'` goes before a cell that a spreadsheet would run as a formula or change to a number.
- That the mail is from the `--from` address, and that its HTML version shows the same as its text.
- Running the editor, encoding the mail, the talk with the relay, and the choice of exit code 1 or 2.
  So it's only tested that a run with nothing wrong does send its mail.

The built program's mail is compared with a plain model on random days, with and without `--watch` and
`--tool`, and with neither on one of 500,000 rows. A million rows take about two seconds and 1.3 GB, or
up to seven seconds and 2.3 GB if they all fail, however many cavities they have. With `--watch`, that's
about four seconds and 2 GB, whatever N is, or up to ten seconds and 2.9 GB. `--tool` adds little or
nothing. The tests try TLS and logins only with a simulated relay, and the editor with shell scripts in
its place.
