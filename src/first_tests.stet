// Finds each serial and cavity's first test, which a repair can't hide.
import ./results { Cavity, Row }
import ./scope { rows_of }
import ./tally { counted_failures, is_retested }

pub data FirstFailure { row: Row, is_repaired: Bool }

// One row of the table by tool.
pub data ToolCounts { tool: Text, tested: Int, failed: Int, repaired: Int }

// The first row for each serial and cavity, in the file's order.
pub spec fn first_rows(rows: [Row]) -> [Row] {
  claim result.size <= rows.size
  claim every row in result { rows.has(row) }

  // No crimp is left out, and none counts twice.
  claim every row in rows { has_test(result, row.serial, row.cavity) }
  claim every i in 0..result.size, j in 0..i {
    result[i].serial != result[j].serial or result[i].cavity != result[j].cavity
  }

  last = rows.last() else return []
  earlier = rows[..rows.size - 1]
  if has_test(earlier, last.serial, last.cavity) {
    first_rows(earlier)
  } else {
    first_rows(earlier) + [last]
  }
}

spec fn has_test(rows: [Row], serial: Text, cavity: Cavity) -> Bool {
  any row in rows { row.serial == serial and row.cavity == cavity }
}

// A retest changes no first test, wherever it is and whatever it says.
pub proof fn retest_is_ignored(earlier: [Row], retest: Row, later: [Row]) {
  require has_test(earlier, retest.serial, retest.cavity)
  claim first_rows(earlier + [retest] + later) == first_rows(earlier + later)
  decreases later.size

  if later.size > 0 { retest_is_ignored(earlier, retest, later[..later.size - 1]) }
}

pub fn find(rows: [Row]) -> List<Row> {
  claim result == first_rows(rows)

  var firsts = List<Row>(), seen = Set<(Text, Cavity)>()
  for at, row in rows {
    invariant every serial: Text, cavity: Cavity {
      seen.has((serial, cavity)) == has_test(rows[..at], serial, cavity)
    }

    if seen.has((row.serial, row.cavity)) { continue }
    seen.add((row.serial, row.cavity))
    firsts.push(row)
  }

  firsts
}

// The first tests that failed. `counted` has the failures that no later row retests, so a serial
// and cavity that isn't among them passed in the end.
pub fn failures(firsts: [Row], counted: [Row]) -> List<FirstFailure> {
  claim result.map(failure => failure.row) == firsts.filter(row => row.has_failed)
  claim every failure in result {
    failure.is_repaired == not has_test(counted, failure.row.serial, failure.row.cavity)
  }

  still_failing = Set.of(counted.map(row => (row.serial, row.cavity)))
  firsts
    .filter(row => row.has_failed)
    .map(row => FirstFailure { row, is_repaired: not still_failing.has((row.serial, row.cavity)) })
}

// These are just the tool's failed first tests, in order, and each is repaired if its last row, by
// any tool, is a pass.
pub spec fn are_first_failures(failures: [FirstFailure], rows: [Row], tool: Text?) -> Bool {
  failures.map(failure => failure.row)
      == rows_of(first_rows(rows), tool).filter(row => row.has_failed)
    and every failure in failures {
      failure.is_repaired == ends_in_pass(rows, failure.row.serial, failure.row.cavity)
    }
}

pub spec fn ends_in_pass(rows: [Row], serial: Text, cavity: Cavity) -> Bool {
  any at, row in rows {
    row.serial == serial
      and row.cavity == cavity
      and not is_retested(rows, at)
      and not row.has_failed
  }
}

// A cavity's last row is either a pass or a counted failure.
pub proof fn passes_or_counts(rows: [Row], serial: Text, cavity: Cavity) {
  require has_test(rows, serial, cavity)
  claim ends_in_pass(rows, serial, cavity) == not has_test(counted_failures(rows), serial, cavity)

  last = rows.find_last_where(row => row.serial == serial and row.cavity == cavity) else return
  prove not is_retested(rows, last)
  prove if rows[last].has_failed { counted_failures(rows).has(rows[last]) }
}

// Each tool with a first test has one row, whose counts are right, and they add up.
pub spec fn are_tool_counts(tools: [ToolCounts], firsts: [Row], failures: [FirstFailure]) -> Bool {
  tools.sum(counts => counts.tested) == firsts.size
    and tools.sum(counts => counts.failed) == failures.size
    and tools.sum(counts => counts.repaired) == failures.count(failure => failure.is_repaired)
    and every counts in tools {
      counts.tested > 0
        and counts.tested == firsts.count(row => row.tool == counts.tool)
        and counts.failed == failures.count(failure => failure.row.tool == counts.tool)
        and counts.repaired
          == failures.count(failure => failure.row.tool == counts.tool and failure.is_repaired)
    }
    and every row in firsts {
      any counts in tools { counts.tool == row.tool }
    }
}

// Each tool that has a first test, with the highest rate of failures first.
pub fn count_by_tool(firsts: [Row], failures: [FirstFailure]) -> List<ToolCounts> {
  proved require every failure in failures { firsts.has(failure.row) }
  claim are_tool_counts(result, firsts, failures)

  var by_tool = Map<Text, ToolCounts>()
  for at, row in firsts {
    invariant by_tool.values().sum(counts => counts.tested) == at
    invariant by_tool.values().sum(counts => counts.failed) == 0
    invariant by_tool.values().sum(counts => counts.repaired) == 0
    invariant every each in firsts[..at] { by_tool.has(each.tool) }
    invariant every tool, counts in by_tool {
      counts.tool == tool
        and counts.failed == 0
        and counts.repaired == 0
        and counts.tested > 0
        and counts.tested == firsts[..at].count(each => each.tool == tool)
    }

    by_tool.get_or_insert_by(row.tool, () => ToolCounts {
      tool: row.tool,
      tested: 0,
      failed: 0,
      repaired: 0,
    }).tested += 1
  }

  for at, failure in failures {
    invariant by_tool.values().sum(counts => counts.tested) == firsts.size
    invariant by_tool.values().sum(counts => counts.failed) == at
    invariant by_tool.values().sum(counts => counts.repaired)
      == failures[..at].count(each => each.is_repaired)
    invariant every each in firsts { by_tool.has(each.tool) }
    invariant every tool, counts in by_tool {
      counts.tool == tool
        and counts.tested > 0
        and counts.tested == firsts.count(each => each.tool == tool)
        and counts.failed == failures[..at].count(each => each.row.tool == tool)
        and counts.repaired
          == failures[..at].count(each => each.row.tool == tool and each.is_repaired)
    }

    edit counts = by_tool[failure.row.tool]
    counts.failed += 1
    if failure.is_repaired { counts.repaired += 1 }
  }

  var tools = by_tool.values()
  prove are_tool_counts(tools, firsts, failures)

  tools.sort_with(comes_before)
  tools
}

// Multiplying across compares the exact rates, which may differ though they're shown the same.
fn comes_before(a: ToolCounts, b: ToolCounts) -> Bool {
  (b.failed * a.tested, a.tool[..]) < (a.failed * b.tested, b.tool[..])
}
