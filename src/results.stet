// Reads the continuity tester's file, which is CSV with a header and one line for each tested
// cavity.
import csv
import system
import unicode
import zone

part results_spec

const separators: [csv.Separator; 4] = [',', ';', '\t', '|']
const time_markers = ascii_set(" Tt")  // One of these comes between a date and its time of day.

// One position in one connector.
pub data Cavity { connector: Text, position: Text }

pub data Row {
  line: Int,
  serial: Text,
  cavity: Cavity,
  tool: Text,
  has_failed: Bool,
  crimped_at: Moment?,  // It's none only if the file has no such column.
  cells: List<Text>,    // The whole row as it was written, with any columns that we don't use.
}

pub data UnreadableRow { line: Int, reason: Text, text: Text }

pub data Results {
  column_names: List<Text>,
  has_crimp_times: Bool,
  rows: List<Row>,
  unreadable: List<UnreadableRow>,
  unfinished_line: Int?,  // The last row's line, if it was read but its end may be missing.
}

// Why a line can't be read. If that line is the header, the file can't be.
pub type Problem =
  | not_utf8
  | not_csv(csv.ErrorKind)
  | no_header
  | missing_column(Column)
  | repeated_column(Column)
  | wrong_cell_count(found: Int, expected: Int)
  | blank_cell(Column)
  | control_character(Column)
  | unknown_result
  | bad_time

// Only the last is optional.
pub type Column = serial | connector | cavity | tool | result | crimped_at

Problem is Shown {
  fn text(self) -> Text {
    match self {
      :not_utf8 => "it isn't UTF-8 text"
      :not_csv(kind) => "{kind.message()}"
      :no_header => "it should name the columns, but it's blank"
      :missing_column(column) => "there's no {column.name} column"
      :repeated_column(column) => "there's more than one {column.name} column"
      :wrong_cell_count(found, expected) =>
        "it has {found.with_noun("cell")}, and the header has {expected}"
      :blank_cell(column) => "the {column.name} is blank"
      :control_character(column) => "the {column.name} has a control character"
      :unknown_result => "the result isn't PASS or FAIL"
      :bad_time => "the crimped_at isn't a time such as 2027-01-07 06:30:00"
    }
  }
}

// What the header says about the rows below it.
type Layout { separator: csv.Separator, names: List<Text>, indexes: Map<Column, Size> }
  claim every _, index in @indexes { index < @names.size }
  // Each column that we use is named just once, and its index is that name's.
  claim every column: Column, index, name in @names {
    (@indexes.get(column) == index) == column.is_named(name)
  }
  claim every column: Column { column is :crimped_at or @indexes.has(column) }

// Fails only if the header, on line 1, can't be used.
pub fn read(file: [u8]) -> Results {
  // Each line below the header, unless it's blank, is in just one of the two lists, once.
  claim if succeeds {
    read_header(file.parts('\n')[0]) returns layout
      and every index, line in file.split('\n').list() {
        result.times_listed(index + 1) == if index > 0 and layout.is_row(line) { 1 } else { 0 }
      }
  }

  // The header alone decides whether the file is read, and how.
  claim if is_usable_header(file.parts('\n')[0]) { succeeds }
  claim if succeeds {
    read_header(file.parts('\n')[0]) returns layout
      and result.is_read_from(file.parts('\n'), layout)
  }

  // A row with no line ending is trusted only if it ends in PASS or FAIL, which shows that it's
  // whole.
  claim if succeeds {
    spec last_line = file.parts('\n').size
    result.unfinished_line
      == if result.rows.any(row => row.line == last_line)
          and not Column.result.is_named(result.column_names[result.column_names.size - 1]) {
            last_line
          } else {
            none
          }
  }

  lines = file.split('\n').list()
  layout = read_header(lines[0])
  var results = Results {
    column_names: layout.names,
    has_crimp_times: layout.indexes.has(:crimped_at),
    rows: [],
    unreadable: [],
    unfinished_line: none,
  }

  for index, line in lines {
    invariant every at, each_line in lines {
      results.times_listed(at + 1)
        == if 0 < at < index and layout.is_row(each_line) { 1 } else { 0 }
    }

    invariant results.is_read_from(lines, layout)
    invariant every row in results.rows { row.line <= index }
    invariant every row in results.unreadable { row.line <= index }

    // `trim` takes tabs off too, but they may be the separators of a row of empty cells.
    is_blank = line.trim().is_empty() and not line.has(layout.separator)
    if index == 0 or is_blank { continue }
    row = layout.read_row(index + 1, line) catch problem {
      text = line.utf8_lossy().trim_suffix("\r")
      results.unreadable.push(UnreadableRow { line: index + 1, reason: "{problem}", text })
      continue
    }

    results.rows.push(row)
  }

  // Only the last of `lines` has no line ending.
  if results.rows.last()?.line == lines.size and layout.can_hide_a_cut() {
    results.unfinished_line = lines.size
  }

  results
}

spec fn Results.times_listed(self, line: Int) -> Int {
  @rows.count(row => row.line == line) + @unreadable.count(row => row.line == line)
}

fn read_header(line: [u8]) -> Layout {
  claim if is_usable_header(line) { succeeds }
  claim if succeeds {
    is_header(line, result.separator) and are_same(result.names, cells_on(line, result.separator))
  }

  for separator in separators {
    layout = read_header_with(line, separator) catch _ { continue }
    return layout
  }

  // None of them fits, so the likeliest one says what's wrong.
  read_header_with(line, csv.guess_separator(line.utf8_lossy()))
}

fn read_header_with(line: [u8], separator: csv.Separator) -> Layout {
  claim succeeds == is_header(line, separator)
  claim if succeeds {
    result.separator == separator and are_same(result.names, cells_on(line, separator))
  }

  if line.trim().is_empty() { fail Problem.no_header }
  names = split_cells(line, separator)
  var indexes = Map<Column, Size>()
  for index, name in names {
    invariant every _, at in indexes { at < index }
    invariant every column: Column {
      every at in 0..index { (indexes.get(column) == at) == column.is_named(names[at]) }
    }

    column = column_named(visible_part(name).lower_ascii()) else continue
    prove column.is_named(names[index])

    if indexes.has(column) { fail Problem.repeated_column(column) }
    indexes[column] = index
  }

  for column in Column.all {
    if column is not :crimped_at and not indexes.has(column) { fail Problem.missing_column(column) }
  }

  prove every column: Column {
    if indexes.get(column) is some(at) { column.is_named(cells_on(line, separator)[at]) }
  }

  prove every column: Column {
    column is :crimped_at or any name in cells_on(line, separator) { column.is_named(name) }
  }

  Layout { separator, names, indexes }
}

fn column_named(name: Str) -> Column? {
  match name {
    "crimped at" | "crimped-at" | "crimpedat" => :crimped_at
    else => Column.from_name(name)
  }
}

// Each line is parsed alone, so that a stray quote can't swallow the rows below it.
fn split_cells(line: [u8], separator: csv.Separator) -> List<Text> {
  claim succeeds == is_csv(line, separator)
  claim if succeeds { are_same(result, cells_on(line, separator)) }

  text = line.utf8() else fail Problem.not_utf8
  var reader = csv.reader(text.trim_suffix("\r"), separator)
  _ = reader.next() catch e { fail Problem.not_csv(e.kind) }
  reader.row
}

fn Layout.read_row(self, line_number: Int, line: [u8]) -> Row {
  claim succeeds == @is_readable(line)
  claim if succeeds { result.line == line_number and @says(line, result) }

  cells = split_cells(line, @separator)
  if cells.size != @names.size { fail Problem.wrong_cell_count(cells.size, @names.size) }
  Row {
    line: line_number,
    serial: @value(cells, :serial),
    cavity: Cavity { connector: @value(cells, :connector), position: @value(cells, :cavity) },
    tool: @value(cells, :tool),
    has_failed: is_failure(@value(cells, :result)),
    crimped_at: if @indexes.has(:crimped_at) {
      parse_time(@value(cells, :crimped_at)) else fail Problem.bad_time
    } else {
      none
    },
    cells,
  }
}

// Whether a row that's cut off in its last cell can still be read. Part of a PASS or a FAIL can't.
fn Layout.can_hide_a_cut(self) -> Bool { @indexes[:result] != @names.size - 1 }

fn Layout.value(self, cells: [Text], column: Column) -> Text {
  claim succeeds == is_value(visible_part(cells[@indexes[column]]))
  claim if succeeds { result == visible_part(cells[@indexes[column]]) }

  value = visible_part(cells[@indexes[column]])
  if value.is_empty() { fail Problem.blank_cell(column) }
  for char in value.chars {
    invariant value.chars.remaining().any(each => each.is_unsafe_to_print())
      == _rest.chars.remaining().any(each => each.is_unsafe_to_print())

    if char.is_unsafe_to_print() { fail Problem.control_character(column) }
  }

  value
}

// `trim` would leave a no-break or zero-width space, and one tool would become two that look alike.
fn visible_part(cell: Str) -> Str {
  unicode.trim_where(cell, char => char.is_space() or unicode.is_default_ignorable(char))
}

fn is_failure(word: Str) -> Bool {
  claim succeeds == (is_word(word, "PASS") or is_word(word, "FAIL"))
  claim if succeeds { result == is_word(word, "FAIL") }

  match word.upper_ascii() {
    "FAIL" => true
    "PASS" => false
    else => fail Problem.unknown_result
  }
}

// Times are only compared with each other, so one with no offset can be taken as UTC.
fn parse_time(text: Str) -> Moment? {
  // The library also takes a date or an hour alone, and fills in zeros. That would move the serial
  // ahead in its tool's order.
  after_date = try text.bytes.find_in(time_markers)
  after_hour = try text.get(after_date + 3)
  if not (after_hour == ':' or after_hour.is_digit()) { return none }

  parsed = try zone.parse_iso8601(text)
  local = parsed.local_time()
  parsed.moment() else local.date.at(local.time)
}
