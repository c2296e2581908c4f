// Finds each serial and cavity's first test, which a repair can't hide.
import ./results { Cavity, Row }

pub data FirstFailure { row: Row, is_repaired: Bool }

// One row of the table by tool.
pub data ToolCounts { tool: Text, tested: Int, failed: Int, repaired: Int }

// The first row for each serial and cavity, in the file's order.
pub fn find(rows: [Row]) -> List<Row> {
  var firsts = List<Row>(), seen = Set<(Text, Cavity)>()
  for row in rows {
    if seen.has((row.serial, row.cavity)) { continue }
    seen.add((row.serial, row.cavity))
    firsts.push(row)
  }

  firsts
}

// The first tests that failed. `standing` has the failures that no later row retests, so a serial
// and cavity that isn't among them passed in the end.
pub fn failures(firsts: [Row], standing: [Row]) -> List<FirstFailure> {
  still_failing = Set.of(standing.map(row => (row.serial, row.cavity)))
  firsts
    .filter(row => row.has_failed)
    .map(row => FirstFailure { row, is_repaired: not still_failing.has((row.serial, row.cavity)) })
}

// Each tool that has a first test, with the highest rate of failures first.
pub fn count_by_tool(firsts: [Row], failures: [FirstFailure]) -> List<ToolCounts> {
  var tested = Map<Text, Int>(), failed = Map<Text, Int>(), repaired = Map<Text, Int>()
  for row in firsts { tested.increment(row.tool) }
  for failure in failures {
    failed.increment(failure.row.tool)
    if failure.is_repaired { repaired.increment(failure.row.tool) }
  }

  var tools = tested.map((tool, count) => ToolCounts {
    tool,
    tested: count,
    failed: failed.get(tool) else 0,
    repaired: repaired.get(tool) else 0,
  })

  tools.sort_with(comes_before)
  tools
}

// Multiplying across compares the exact rates, which may differ though they're shown the same.
fn comes_before(a: ToolCounts, b: ToolCounts) -> Bool {
  (b.failed * a.tested, a.tool[..]) < (a.failed * b.tested, b.tool[..])
}
