# Notes

## Open questions about the spec
1. **What gives the order in which a tool crimped its serials?** None of the five things that the
   tester writes does. If the file has a `crimped_at` column, its times give the order. Otherwise we
   take the order in which the serials first appear with that tool, which is wrong if harnesses
   overtake each other on the way to the tester. The mail says which was used.
2. **Is position 3 of J1 the same cavity as position 3 of J2?** We say no: a cavity is a position
   in one connector, both in the table and for flags.
3. **Does a retest replace all of a serial's results, or only those of the cavities that it
   tested?** Only those. Nothing in the file marks where a test starts, and this way a partial
   retest can't hide a failure that nobody looked at again.
4. **Does a serial that lacks the cavity break a run?** Yes, if the tool crimped any other cavity of
   it, since the spec counts the tool's consecutive serials. On a line that alternates two kinds of
   harness, a cavity that only one of them has is then never flagged, though it's in the table.

## Rules that must always hold
1. When a serial was retested, only its latest result counts.
2. The failure counts in the table add up to the number of failing rows counted.
3. The attached sheet lists exactly those rows.
4. A row that can't be read is listed separately, and never dropped.
5. A tool is flagged if and only if one of its cavities failed on three consecutive serials, in the
   order that tool crimped them.
6. The lead gets the engineer's notes with the report unchanged, or gets nothing.
7. One run sends at most one mail, and says that it was sent only if the relay accepted it.
