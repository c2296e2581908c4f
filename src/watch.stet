// Words what `--watch` adds to the report, all of which goes by first tests.
import unicode
import ./first_tests { FirstFailure, ToolCounts }
import ./results { Row }
import ./watch_list { Threshold, Watched }

pub const first_failures_sheet_name = "first-test-failures.csv"

const table_alignments: List<unicode.Align> = [:left, :right, :right, :right, :right]

pub type Watch {
  threshold: Threshold,
  pub readonly cavities: List<Watched>,
  pub readonly failures: List<FirstFailure>,
  tools: List<ToolCounts>,
}

// `standing` has the failures that no later row retests.
pub fn Watch.new(rows: [Row], standing: [Row], threshold: Threshold) -> Watch {
  firsts = first_tests.find(rows)
  failures = first_tests.failures(firsts, standing)
  Watch {
    threshold,
    cavities: watch_list.find(firsts, threshold),
    tools: first_tests.count_by_tool(firsts, failures),
    failures,
  }
}

// This is in the subject too.
pub fn Watch.headline(self) -> Text { "{@cavities.size.with_noun("cavity", "cavities")} to watch" }

pub fn Watch.list(self) -> Text {
  if @cavities.is_empty() { return "No cavity to watch.\n" }

  var text = "{@headline()}, for at least {@threshold.failures} failures in {@threshold.tests} first tests:\n"
  for watched in @cavities { text.add(list_line(watched)) }
  text
}

fn list_line(watched: Watched) -> Text {
  Watched { tool, cavity, worst, failed, tested } = watched
  "- {tool}: {cavity.connector} cavity {cavity.position} failed {worst.failed} of {worst.tested}, "
    + "from {worst.first_serial} to {worst.last_serial}, "
    + "and {failed.with_commas()} of {tested.with_commas()} in all\n"
}

pub fn Watch.tool_table(self) -> Text {
  "First tests, before any repair. The failing ones are in {first_failures_sheet_name}.\n\n"
    + unicode.format_table(@table_rows(), table_alignments)
}

// A header, a row for each tool, and the total.
fn Watch.table_rows(self) -> List<List<Text>> {
  var rows: List<List<Text>> = [["Tool", "Tested", "Failed", "Repaired", "Rate"]]
  for counts in @tools { rows.push(table_row(counts)) }
  rows.push(table_row(ToolCounts {
    tool: "Total",
    tested: @tools.sum(counts => counts.tested),
    failed: @tools.sum(counts => counts.failed),
    repaired: @tools.sum(counts => counts.repaired),
  }))

  rows
}

fn table_row(counts: ToolCounts) -> List<Text> {
  ToolCounts { tool, tested, failed, repaired } = counts
  [tool, tested.with_commas(), failed.with_commas(), repaired.with_commas(), rate(failed, tested)]
}

fn rate(failed: Int, tested: Int) -> Text {
  hundredths = failed.mul_div(10_000, tested, :half_up) else panic("each row has a first test")
  "{hundredths / 100}.{(hundredths % 100).zero_pad(2)}%"
}

// A header, and then each failed first test, after its line number and its latest result.
pub fn Watch.sheet(self, column_names: List<Text>) -> List<List<Text>> {
  var sheet: List<List<Text>> = [["line", "latest"] + column_names]
  for FirstFailure { row, is_repaired } in @failures {
    sheet.push(["{row.line}", if is_repaired { "PASS" } else { "FAIL" }] + row.cells)
  }

  sheet
}
