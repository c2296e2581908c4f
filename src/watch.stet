// Words what `--watch` adds to the report, all of which goes by first tests.
import unicode
import ./first_tests { FirstFailure, ToolCounts, are_first_failures, are_tool_counts, first_rows }
import ./results { Row }
import ./scope { rows_of }
import ./tally { counted_failures }
import ./watch_list { Threshold, Watched, is_watch_list }

pub const first_failures_sheet_name = "first-test-failures.csv"

const table_alignments: List<unicode.Align> = [:left, :right, :right, :right, :right]

pub type Watch {
  pub readonly threshold: Threshold,
  pub readonly cavities: List<Watched>,
  pub readonly failures: List<FirstFailure>,
  tools: List<ToolCounts>,
}

// The list, Tested and Failed go by the first tests alone.
pub spec fn Watch.is_true_of(self, rows: [Row], tool: Text?) -> Bool {
  is_watch_list(@cavities, rows_of(first_rows(rows), tool), @threshold)
    and are_first_failures(@failures, rows, tool)
    and are_tool_counts(@tools, rows_of(first_rows(rows), tool), @failures)
}

pub spec fn Watch.is_only_about(self, tool: Text) -> Bool {
  every watched in @cavities { watched.tool == tool }
    and every failure in @failures { failure.row.tool == tool }
    and every counts in @tools { counts.tool == tool }
}

// `rows` and `counted` are the whole file's, even for one tool.
pub fn Watch.new(rows: [Row], counted: [Row], threshold: Threshold, tool: Text? = none) -> Watch {
  proved require counted == counted_failures(rows)
  claim result.is_true_of(rows, tool) and result.threshold == threshold
  claim if tool is some(name) { result.is_only_about(name) }

  var firsts = first_tests.find(rows)
  firsts.retain(row => scope.includes(tool, row))
  prove firsts == rows_of(first_rows(rows), tool)

  failures = first_tests.failures(firsts, counted)
  prove every failure in failures { firsts.has(failure.row) }
  prove every at in 0..failures.size {
    failures[at].is_repaired
      == first_tests.ends_in_pass(rows, failures[at].row.serial, failures[at].row.cavity)
  } by {
    first_tests.passes_or_counts(rows, failures[at].row.serial, failures[at].row.cavity)
  }

  Watch {
    threshold,
    cavities: watch_list.find(firsts, threshold),
    tools: first_tests.count_by_tool(firsts, failures),
    failures,
  }
}

// This is in the subject too.
pub fn Watch.headline(self) -> Text { "{@cavities.size.with_noun("cavity", "cavities")} to watch" }

pub fn Watch.list(self) -> Text {
  claim if @cavities.is_empty() {
    result == "No cavity to watch.\n"
  } else {
    result.starts_with(@headline())
      and result.ends_with(@cavities.flat_map(watched => line_for(watched)))
  }

  if @cavities.is_empty() { return "No cavity to watch.\n" }

  var text = "{@headline()}, for at least {@threshold.failures} failures in {@threshold.tests} first tests:\n"
  spec heading = text
  for at, watched in @cavities {
    invariant text == heading + @cavities[..at].flat_map(each => line_for(each))

    text.add(list_line(watched))
  }

  text
}

spec fn line_for(watched: Watched) -> [u8] {
  "- {watched.tool}: {watched.cavity.connector} cavity {watched.cavity.position} failed {watched.worst.failed} of {watched.worst.tested}, from {watched.worst.first_serial} to {watched.worst.last_serial}, and ".bytes
    + decimal_with_commas(watched.failed)
    + " of "
    + decimal_with_commas(watched.tested)
    + " in all\n"
}

fn list_line(watched: Watched) -> Text {
  claim result == line_for(watched)

  Watched { tool, cavity, worst, failed, tested } = watched
  "- {tool}: {cavity.connector} cavity {cavity.position} failed {worst.failed} of {worst.tested}, "
    + "from {worst.first_serial} to {worst.last_serial}, "
    + "and {failed.with_commas()} of {tested.with_commas()} in all\n"
}

pub fn Watch.tool_table(self) -> Text {
  claim result.ends_with(unicode.format_table(@table_rows(), table_alignments))

  "First tests, before any repair. The failing ones are in {first_failures_sheet_name}.\n\n"
    + unicode.format_table(@table_rows(), table_alignments)
}

// A header, a row for each tool, and the total.
fn Watch.table_rows(self) -> List<List<Text>> {
  claim result.size == @tools.size + 2
  claim every at, counts in @tools {
    shows(result[at + 1], counts.tool, counts.tested, counts.failed, counts.repaired)
  }

  claim shows(
    result[result.size - 1],
    "Total",
    @tools.sum(counts => counts.tested),
    @tools.sum(counts => counts.failed),
    @tools.sum(counts => counts.repaired),
  )

  var rows: List<List<Text>> = [["Tool", "Tested", "Failed", "Repaired", "Rate"]]
  for counts in @tools { rows.push(table_row(counts)) }
  rows.push(table_row(ToolCounts {
    tool: "Total",
    tested: @tools.sum(counts => counts.tested),
    failed: @tools.sum(counts => counts.failed),
    repaired: @tools.sum(counts => counts.repaired),
  }))

  rows
}

spec fn shows(cells: [Text], name: Str, tested: Int, failed: Int, repaired: Int) -> Bool {
  cells.size == 5
    and cells[0] == name
    and cells[1] == decimal_with_commas(tested)
    and cells[2] == decimal_with_commas(failed)
    and cells[3] == decimal_with_commas(repaired)
}

fn table_row(counts: ToolCounts) -> List<Text> {
  ToolCounts { tool, tested, failed, repaired } = counts
  [tool, tested.with_commas(), failed.with_commas(), repaired.with_commas(), rate(failed, tested)]
}

fn rate(failed: Int, tested: Int) -> Text {
  if tested == 0 { return "-" }  // This is the total for a tool that has only retests.

  hundredths = failed.mul_div(10_000, tested, :half_up) else panic("a rate is at most 100%")
  "{hundredths / 100}.{(hundredths % 100).zero_pad(2)}%"
}

// A header, and then each failed first test, after its line number and its latest result.
pub fn Watch.sheet(self, column_names: List<Text>) -> List<List<Text>> {
  claim result.size == @failures.size + 1
  claim result[0].size >= 2 and result[0][2..] == column_names
  claim every at, failure in @failures {
    result[at + 1].size >= 2
      and result[at + 1][0] == "{failure.row.line}"
      and result[at + 1][1] == (if failure.is_repaired { "PASS" } else { "FAIL" })
      and result[at + 1][2..] == failure.row.cells
  }

  var sheet: List<List<Text>> = [["line", "latest"] + column_names]
  for FirstFailure { row, is_repaired } in @failures {
    sheet.push(["{row.line}", if is_repaired { "PASS" } else { "FAIL" }] + row.cells)
  }

  sheet
}
