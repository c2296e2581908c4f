// Words what `--watch` adds to the report, all of which goes by first tests.
import ./first_tests { FirstFailure }
import ./results { Row }
import ./watch_list { Threshold, Watched }

pub const first_failures_sheet_name = "first-test-failures.csv"

pub type Watch {
  threshold: Threshold,
  pub readonly cavities: List<Watched>,
  pub readonly failures: List<FirstFailure>,
}

// `standing` has the failures that no later row retests.
pub fn Watch.new(rows: [Row], standing: [Row], threshold: Threshold) -> Watch {
  firsts = first_tests.find(rows)
  failures = first_tests.failures(firsts, standing)
  Watch { threshold, cavities: watch_list.find(firsts, threshold), failures }
}

// This is in the subject too.
pub fn Watch.headline(self) -> Text { "{@cavities.size.with_noun("cavity", "cavities")} to watch" }

pub fn Watch.list(self) -> Text {
  if @cavities.is_empty() { return "No cavity to watch.\n" }

  var text = "{@headline()}, for at least {@threshold.failures} failures in {@threshold.tests} first tests:\n"
  for watched in @cavities { text.add(list_line(watched)) }
  text
}

fn list_line(watched: Watched) -> Text {
  Watched { tool, cavity, worst, failed, tested } = watched
  "- {tool}: {cavity.connector} cavity {cavity.position} failed {worst.failed} of {worst.tested}, "
    + "from {worst.first_serial} to {worst.last_serial}, "
    + "and {failed.with_commas()} of {tested.with_commas()} in all\n"
}

// A header, and then each failed first test, after its line number and its latest result.
pub fn Watch.sheet(self, column_names: List<Text>) -> List<List<Text>> {
  var sheet: List<List<Text>> = [["line", "latest"] + column_names]
  for FirstFailure { row, is_repaired } in @failures {
    sheet.push(["{row.line}", if is_repaired { "PASS" } else { "FAIL" }] + row.cells)
  }

  sheet
}
