# Reviews

The owner has decided every case below. NOTES.md has the rules and limits that hold today.

## 2027-01-07, of d49bbfa
**No bug was found.**

### What was tried
All of it was run through the built program, with relays on the loopback address.
- **Given cases.** All 15 pass.
- **Files.** Odd line endings, encodings, quotes and times, cells like formulas, the same day twice, a
  file cut short or changed during the edit, a link, a pipe, and the program's own output.
- **Options.** The edges of `--watch`, and bad addresses. `--tool` with blank, long, non-ASCII and
  header-like names, with retests by another tool, and together with `--watch` and `--edit`.
- **Editing.** Vim in a terminal, with Ctrl-C and a hang-up. Scripts that saved a byte-order mark or
  CR LF, emptied or removed the draft, or were killed. Closed and full output.
- **Sending.** A hang-up, a 451, a 550 and nonsense at each step, and a size limit. Real STARTTLS, with a
  trusted, an untrusted and a misnamed certificate, and with logins. Every exit code was right.
- **Size.** A million rows took 1 to 3 s, or 9 s and 2.5 GB with `--watch` if they all failed. Also
  100,000 flagged cavities with `--edit`, 100,000 columns, and a 20 MB line.

### For the owner to decide
These follow the rules as they're written, so they aren't bugs, but each could hurt. The worst are first.

1. **A bad tool's own mail can look like a clean day.** T7 fails J1 cavity 3 on H1, H2 and H3. A hand
   tool crimps all three again, and they still fail. With `--tool T7`, the mail says "0 tools flagged,
   0 failures" and "No failures were counted.", with no sign of the three harnesses. Only `--watch`
   shows T7's failures. Should the mail say how many of them a retest replaced?
2. **So can a slip in typing, if the file has the same slip.** T7 is flagged, and one passing row says
   `t7`. `--tool t7` mails "0 tools flagged, 0 failures", and only "1 row read" gives it away. If a
   failing row has `t7`, or `T7` with a zero-width space inside, T7 loses its flag with no warning.
   Should the mail warn of names that look alike?
3. **A file sorted newest first counts the oldest result.** H1 has a PASS crimped at 09:00, and below it
   a FAIL crimped at 06:00. The failure counts, and `--watch` takes the PASS as the first test. Should
   the mail warn if a retest was crimped before the row that it replaces?
4. **A note that isn't saved as UTF-8 is sent damaged.** In Latin-1, "off by ±12 µm" goes out as
   "off by �12 �m", with exit code 0. Should it be refused?
5. **A file that's cut at the end of a line, or a run that spans two files, hides a flag** with no
   warning. And today's retest of yesterday's harness counts as a first test, which lowers the Rate.
6. **`--edit > copy.txt` sends the editor's screen to the file,** so the engineer types blind.
7. **A serial such as MAR12 gets no `'` in the sheets,** so Excel may show it as a date.

The two open questions in NOTES.md behave as they're described there.

The `--watch` ticket settled these as built, and they still happen:
- Three failures raise no flag if the tool crimped a harness without that cavity between them. One
  repair of another cavity on an old harness is enough. Nor do three reworks in a row that fail again.
- Without `crimped_at`, a good harness that overtakes a bad one hides a flag. With it, one time with an
  offset or one of `0001-01-01 00:00` can flag a good tool, and the clocks going back can hide a flag.
- An unreadable PASS, between failures or as a retest, leaves a good tool flagged. The mail warns.
- Below a second header in another order, J1 was counted as a tool. A PASS line inside a quoted cell
  cleared a real failure. The mail lists the odd lines, but not the rows that were misread.
- Notes that read "No tool is flagged." and like a table row for T9 went out in a flagged T7's mail.

## 2027-01-07, second review, of f9d13bc
**No bug was found.** This one looked where the first didn't, again through the built program.

### What was tried
- **Random days.** 4,000, with awkward names, each separator, and mixed offsets and forms of time. The
  flags, the watch list, both tables, the subject's counts and the sheets agreed with a model written
  for this review. In 4,000 more with damaged bytes, sent with `--edit`, every row was accounted for.
- **The mail as it arrives.** File names that are long, not UTF-8 or like an encoded header. Notes with
  control characters, HTML, lone dots or a 5,000-byte line. The text matched what was printed.
- **Relays.** TLS from the start on port 465, HELO only, pipelining, 251 and 252, replies of several
  lines, 35 s of silence, and a hang-up just after accepting.
- **Interruptions.** Ctrl-Z in vim and while sending, Ctrl-C while sending, SIGTERM and SIGKILL during
  the edit, a file still being written, and 20 runs with `--edit` at once. No saved note was lost.
- **Settings and times.** Odd `TMPDIR`, `VISUAL` and `SMTP`, slips in typing `--dry-run`, years 0 and
  9999, 24:00, and a leap second.
- **Size.** A million unreadable rows, 300,000 retests of one cavity, 300,000 times in reverse, cells of
  a million quotes, and 20 MB of zero bytes. None took over 3 s.

### For the owner to decide
These are new. They follow the rules as they're written, but each could hurt. The worst are first.

1. **Rows that only look like retests turn a bad day into a clean one.** Each of these files has T7
   failing J1 cavity 3 on three harnesses in a row. Each mails "0 tools flagged, 0 failures" and
   "No failures were counted.", with no warning:
   - Long serials are all written as `2.70107E+11`, as when Excel saves the file, and a fourth harness
     passes. `--watch` misses it too, and shows one first test, repaired.
   - The scanner wrote `NOREAD` for each serial, and a fourth harness passes.
   - Another part number, in a column `part`, also has serials 1, 2 and 3, and they pass on T9.
   - The cavity has a row for each of two wires, and the second, by T9, passes.

   Should every mail say how many failures a retest replaced? That would show all four, and the first
   review's case 1.
2. **With correct crimp times, one cavity's order can decide another's flag.** T7 crimps cavity 4 in a
   batch from 05:00, in the order H1, H4, H2, H3, and all pass. From 06:00 it crimps cavity 3 on H1, H2,
   H3 and H4, and the first three fail. No tool is flagged, though `--watch 3/3` says "failed 3 of 3,
   from H1 to H3". It goes the other way too. With cavity 4 in the order H1, H3, H5, H2, H4, a cavity 3
   that fails on just H1, H3 and H5 of H1 to H5 flags T7. Should flags go by each cavity's own times?
3. **A file that's cut inside a last column of notes gets no warning,** though it has no line ending.
   T7 fails on H1, H2 and H3, and the file is cut in H2's note, "pull 45 N". The mail says "0 tools
   flagged, 2 failures", and the sheet says "pull 4". NOTES.md says that such a cut can't mislead.
   Should it warn here too?
4. **A flaw in a column that isn't used sets the whole row aside.** If T7's three failures have the note
   `strip 1/4" short`, unquoted, or a µ in Windows-1252, the subject says "0 tools flagged, 0 failures,
   3 unreadable rows". The mail warns, but failing rows are the likeliest to have notes. Should they count?
5. **Times in the file can go unused.** A column named `Crimped At` is passed over, which hid a flag,
   and only the sentence on the order shows it. With times to the minute, ties go by the file's order,
   which hid one too, while the mail says that the order "comes from the file's crimp times".
6. **A `'` can go inside a cell,** where NOTES.md puts it only before one. The note `a,=1` is attached as
   `a,'=1`, and the unreadable line `H2,J1,-3,=x` as `H2,J1,'-3,'=x`. That matters if it's mended and
   pasted back into the file.
