# Reviews

## 2027-01-07, of d49bbfa
**No bug was found.**

### What was tried
All of it was run through the built program, with relays on the loopback address.
- **Given cases.** All 15 pass.
- **Files.** Odd line endings, encodings, quotes and times, cells like formulas, the same day twice, a
  file cut short or changed during the edit, a link, a pipe, and the program's own output.
- **Options.** The edges of `--watch`, and bad addresses. `--tool` with blank, long, non-ASCII and
  header-like names, with retests by another tool, and together with `--watch` and `--edit`.
- **Editing.** Vim in a terminal, with Ctrl-C and a hang-up. Scripts that saved a byte-order mark or
  CR LF, emptied or removed the draft, or were killed. Closed and full output.
- **Sending.** A hang-up, a 451, a 550 and nonsense at each step, and a size limit. Real STARTTLS, with a
  trusted, an untrusted and a misnamed certificate, and with logins. Every exit code was right.
- **Size.** A million rows took 1 to 3 s, or 9 s and 2.5 GB with `--watch` if they all failed. Also
  100,000 flagged cavities with `--edit`, 100,000 columns, and a 20 MB line.

### For the owner to decide
These follow the rules as they're written, so they aren't bugs, but each could hurt. The worst are first.

1. **A bad tool's own mail can look like a clean day.** T7 fails J1 cavity 3 on H1, H2 and H3. A hand
   tool crimps all three again, and they still fail. With `--tool T7`, the mail says "0 tools flagged,
   0 failures" and "No failures were counted.", with no sign of the three harnesses. Only `--watch`
   shows T7's failures. Should the mail say how many of them a retest replaced?
2. **So can a slip in typing, if the file has the same slip.** T7 is flagged, and one passing row says
   `t7`. `--tool t7` mails "0 tools flagged, 0 failures", and only "1 row read" gives it away. If a
   failing row has `t7`, or `T7` with a zero-width space inside, T7 loses its flag with no warning.
   Should the mail warn of names that look alike?
3. **A file sorted newest first counts the oldest result.** H1 has a PASS crimped at 09:00, and below it
   a FAIL crimped at 06:00. The failure counts, and `--watch` takes the PASS as the first test. Should
   the mail warn if a retest was crimped before the row that it replaces?
4. **A note that isn't saved as UTF-8 is sent damaged.** In Latin-1, "off by ±12 µm" goes out as
   "off by �12 �m", with exit code 0. Should it be refused?
5. **A file that's cut at the end of a line, or a run that spans two files, hides a flag** with no
   warning. And today's retest of yesterday's harness counts as a first test, which lowers the Rate.
6. **`--edit > copy.txt` sends the editor's screen to the file,** so the engineer types blind.
7. **A serial such as MAR12 gets no `'` in the sheets,** so Excel may show it as a date.

The two open questions in NOTES.md behave as they're described there.

The `--watch` ticket settled these as built, and they still happen:
- Three failures raise no flag if the tool crimped a harness without that cavity between them. One
  repair of another cavity on an old harness is enough. Nor do three reworks in a row that fail again.
- Without `crimped_at`, a good harness that overtakes a bad one hides a flag. With it, one time with an
  offset or one of `0001-01-01 00:00` can flag a good tool, and the clocks going back can hide a flag.
- An unreadable PASS, between failures or as a retest, leaves a good tool flagged. The mail warns.
- Below a second header in another order, J1 was counted as a tool. A PASS line inside a quoted cell
  cleared a real failure. The mail lists the odd lines, but not the rows that were misread.
- Notes that read "No tool is flagged." and like a table row for T9 went out in a flagged T7's mail.
