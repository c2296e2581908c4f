// What the tester's file says, for the claims on reading it. This goes by the csv library's
// definition of the format, and shares only `parse_time` and `visible_part` with the code that it
// checks.
part of results

// Both lists are in the file's order. A result is what its line says. An unreadable row is a line
// that really can't be read, and has that line's whole text.
spec fn Results.is_read_from(self, lines: [[u8]], layout: Layout) -> Bool {
  @column_names == layout.names
    and @has_crimp_times == layout.indexes.has(:crimped_at)
    and every i in 0..@rows.size, j in 0..i { @rows[j].line < @rows[i].line }
    and every i in 0..@unreadable.size, j in 0..i { @unreadable[j].line < @unreadable[i].line }
    and every row in @rows {
      2 <= row.line <= lines.size
        and layout.is_readable(lines[row.line - 1])
        and layout.says(lines[row.line - 1], row)
    }
    and every row in @unreadable {
      2 <= row.line <= lines.size
        and not layout.is_readable(lines[row.line - 1])
        and row.text == without_cr(lines[row.line - 1].utf8_lossy())
    }
}

spec fn is_usable_header(line: [u8]) -> Bool {
  is_header(line, ',') or is_header(line, ';') or is_header(line, '\t') or is_header(line, '|')
}

// It names each column that's needed, and none of ours twice.
spec fn is_header(line: [u8], separator: u8) -> Bool {
  names = cells_on(line, separator)
  not line.trim().is_empty() and is_csv(line, separator) and every column: Column {
    (column is :crimped_at or any name in names { column.is_named(name) })
      and every i in 0..names.size, j in 0..i {
        not (column.is_named(names[i]) and column.is_named(names[j]))
      }
  }
}

spec fn Column.is_named(self, name: [u8]) -> Bool {
  lower = trimmed(name).map(byte => byte.lower_ascii())
  lower == @name
    or (self is :crimped_at
      and (lower == "crimped at" or lower == "crimped-at" or lower == "crimpedat"))
}

// It has more than one cell, or something other than spaces.
spec fn Layout.is_row(self, line: [u8]) -> Bool { line.has(@separator) or line.trim().size > 0 }

spec fn Layout.is_readable(self, line: [u8]) -> Bool {
  is_csv(line, @separator)
    and cells_on(line, @separator).size == @names.size
    and every column, _ in @indexes { is_value(@cell(line, column)) }
    and (is_word(@cell(line, :result), "PASS") or is_word(@cell(line, :result), "FAIL"))
    and (not @indexes.has(:crimped_at) or time_in(@cell(line, :crimped_at)) is not none)
}

spec fn Layout.says(self, line: [u8], row: Row) -> Bool {
  are_same(row.cells, cells_on(line, @separator))
    and row.serial == @cell(line, :serial)
    and row.cavity.connector == @cell(line, :connector)
    and row.cavity.position == @cell(line, :cavity)
    and row.tool == @cell(line, :tool)
    and row.has_failed == is_word(@cell(line, :result), "FAIL")
    and row.crimped_at
      == if @indexes.has(:crimped_at) { time_in(@cell(line, :crimped_at)) } else { none }
}

// The line's cell in that column, without the spaces around it.
spec fn Layout.cell(self, line: [u8], column: Column) -> [u8] {
  index = @indexes.get(column) else return []
  trimmed(cells_on(line, @separator).get(index) else [])
}

spec fn trimmed(cell: [u8]) -> [u8] {
  text = as_text(cell) else return cell
  visible_part(text).bytes
}

spec fn is_value(cell: [u8]) -> Bool {
  text = as_text(cell) else return false
  text.size > 0 and not text.chars.remaining().any(char => char.is_unsafe_to_print())
}

// `word` is in capitals, and the cell may be in any case.
spec fn is_word(cell: [u8], word: [u8]) -> Bool {
  cell.size == word.size and every at in 0..cell.size { cell[at].upper_ascii() == word[at] }
}

spec fn time_in(cell: [u8]) -> Moment? { parse_time(try as_text(cell)) }

// A proof's bytes can be longer than any text in a run.
spec fn as_text(cell: [u8]) -> Str? {
  if cell.size <= Size.max_items() { cell.utf8() } else { none }
}

spec fn is_csv(line: [u8], separator: u8) -> Bool {
  is_utf8(line)
    and (record_on(line) == "" or csv.is_record(record_on(line), separator, system.no_limit))
}

spec fn cells_on(line: [u8], separator: u8) -> [[u8]] {
  if record_on(line) == "" { [] } else { csv.cells_of(record_on(line), separator) }
}

spec fn record_on(line: [u8]) -> [u8] {
  csv.skip_to_record(csv.without_bom(without_cr(line), true), false)
}

spec fn without_cr(line: [u8]) -> [u8] {
  if line.ends_with("\r") { line[..line.size - 1] } else { line }
}

spec fn are_same(cells: [Text], expected: [[u8]]) -> Bool {
  cells.size == expected.size and every at in 0..cells.size { cells[at] == expected[at] }
}
