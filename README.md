# crimp-mailer

Reads a day's harness continuity results, and mails the line lead a table of the failures by crimp
tool and cavity, with the failing rows as a CSV sheet. A tool is flagged if one of its cavities
failed on three consecutive serials. Rows that can't be read get a sheet of their own.

## Running it

Build it with `stet release -o out/crimp-mailer`, and keep the files in out/ together.

    out/crimp-mailer example.csv --dry-run

    export SMTP=mail.plant.example:587
    out/crimp-mailer example.csv --to lead@plant.example --from qe@plant.example --edit

- The mail's text is printed on standard output. With `--dry-run`, nothing is sent.
- `--edit` opens the draft in `$VISUAL` or `$EDITOR`. Add notes anywhere, on lines of their own.
  Nothing is sent if you add none, or if you change or remove a line of the report.
- `SMTP` is the mail relay, which has to offer TLS. For one on this machine, `--no-tls` does without.
  If the relay needs a login, set `SMTP_LOGIN` to `user:password@HOST`, with the relay's host.

It exits with 0 if the relay accepted the mail, 1 if nothing was sent, 2 for a bad file, option or
setting, and 3 if the relay may have taken the mail but didn't confirm it.

## The tester's file

It's UTF-8 CSV, as in [example.csv](example.csv). The first line names the columns `serial`,
`connector`, `cavity`, `tool` and `result` (PASS or FAIL), in any order. Other columns are passed on
to the sheet. Rows are in the order of testing, so a serial's last row for a cavity is the one that
counts.

An optional `crimped_at` column, with times such as `2027-01-07 06:30:00`, gives the order in which
each tool crimped its serials. **Without it, that's taken to be the order in which they were first
tested.** [NOTES.md](NOTES.md) has this and the other choices that the spec left open.

## What's proved, and what's tested

Proved, for every input on which the program doesn't crash:
- Each line below the header, unless it's blank, becomes either one result or one unreadable row.
  Every unreadable row is given to its sheet.
- The failures that count are exactly the failing rows with no later row for the same serial and
  cavity. The rows given to the failures' sheet are exactly those.
- Each count for the table is right for its tool and cavity, and they add up to the number of those
  failures.
- A tool is found to be flagged if and only if one of its cavities has such a failure on three
  consecutive serials of that tool. Those are always three different serials.
- A run sends at most one mail, and a dry run sends none. Any other run succeeds only if the relay
  accepted the mail.

Checked on every edit: the report's lines are all still there, in order. The check itself is tested.

Only tested: reading a line's cells, wording the findings as the mail's text, writing the sheets as
CSV and attaching them, the editor, the talk with the relay, and the exit codes. The built program's
mail is compared with a plain model on random days, and on one of 500,000 rows, which takes about a
second and 500 MB. TLS and logins have only been tried with a simulated relay.
