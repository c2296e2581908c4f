// Decides which failing rows count, and groups them by tool and cavity.
//
// The last row for a serial and cavity is its *latest*, whether it passed or failed. A failing row
// is *counted* if it's the latest, and *replaced* if it isn't.
import ./results { Cavity, Row }
import ./scope { rows_of }

// One line of the failure table.
pub data Group { tool: Text, cavity: Cavity, failure_count: Int }

// The numbers in a report, which are of one tool's rows if it has `--tool`.
pub type Tally {
  pub readonly row_count: Int,
  pub readonly failures: List<Row>,  // the counted ones
  pub readonly replaced_count: Int,
  pub readonly groups: List<Group>,
}
  claim summarizes(@groups, @failures)

pub spec fn Tally.is_true_of(self, rows: [Row], tool: Text?) -> Bool {
  @row_count == rows_of(rows, tool).size
    and @failures == rows_of(counted_failures(rows), tool)
    and @replaced_count == rows_of(replaced_failures(rows), tool).size
}

// `rows` and `counted` are the whole file's, even for one tool.
pub fn Tally.new(rows: [Row], take counted: List<Row>, tool: Text? = none) -> Tally {
  proved require counted == counted_failures(rows)
  claim result.is_true_of(rows, tool)

  counted.retain(row => scope.includes(tool, row))
  failing_count = rows.count(row => row.has_failed and scope.includes(tool, row))
  prove failing_count == rows_of(rows, tool).count(row => row.has_failed)
  proof failures_add_up(rows, tool)

  Tally {
    row_count: rows.count(row => scope.includes(tool, row)),
    replaced_count: failing_count - counted.size,
    groups: group_failures(counted),
    failures: counted,
  }
}

// The counts add up, each is right for its tool and cavity, and every failure has a group.
spec fn summarizes(groups: [Group], failures: [Row]) -> Bool {
  groups.sum(group => group.failure_count) == failures.size
    and every group in groups {
      group.failure_count > 0
        and group.failure_count
          == failures.count(row => row.tool == group.tool and row.cavity == group.cavity)
    }
    and every row in failures {
      any group in groups { group.tool == row.tool and group.cavity == row.cavity }
    }
}

// The failing rows that no later row retests, in the file's order.
pub spec fn counted_failures(rows: [Row]) -> [Row] {
  range_list(0, rows.size)
    .filter(at => rows[at].has_failed and not is_retested(rows, at))
    .map(at => rows[at])
}

// The failing rows that a later row retests, whatever its result or tool.
pub spec fn replaced_failures(rows: [Row]) -> [Row] {
  range_list(0, rows.size)
    .filter(at => rows[at].has_failed and is_retested(rows, at))
    .map(at => rows[at])
}

// No failing row is left out of both lists, and none is in both.
pub proof fn failures_add_up(rows: [Row], tool: Text?) {
  claim rows_of(counted_failures(rows), tool).size + rows_of(replaced_failures(rows), tool).size
    == rows_of(rows, tool).count(row => row.has_failed)

  failures_add_up_to(rows, tool, rows.size)
}

proof fn failures_add_up_to(rows: [Row], tool: Text?, end: Int) {
  require 0 <= end <= rows.size

  spec counted = range_list(0, end).filter(at => rows[at].has_failed and not is_retested(rows, at))
  spec replaced = range_list(0, end).filter(at => rows[at].has_failed and is_retested(rows, at))
  claim rows_of(counted.map(at => rows[at]), tool).size
      + rows_of(replaced.map(at => rows[at]), tool).size
    == rows_of(rows[..end], tool).count(row => row.has_failed)

  decreases end

  if end > 0 { failures_add_up_to(rows, tool, end - 1) }
}

pub spec fn is_retested(rows: [Row], at: Int) -> Bool {
  any later in at + 1..rows.size {
    rows[later].serial == rows[at].serial and rows[later].cavity == rows[at].cavity
  }
}

pub fn find_counted_failures(rows: [Row]) -> List<Row> {
  claim result == counted_failures(rows)

  latest = latest_indexes(rows)
  var failures = List<Row>()
  for at, row in rows {
    invariant failures
      == range_list(0, at)
        .filter(i => rows[i].has_failed and not is_retested(rows, i))
        .map(i => rows[i])

    if row.has_failed and latest[(row.serial, row.cavity)] == at { failures.push(row) }
  }

  failures
}

// Returns the index of the last row for each serial and cavity.
fn latest_indexes(rows: [Row]) -> Map<(Text, Cavity), Int> {
  claim every at, row in rows {
    (result.get((row.serial, row.cavity)) == at) == not is_retested(rows, at)
  }

  var latest = Map<(Text, Cavity), Int>()
  for at, row in rows {
    invariant every i in 0..at {
      latest.get((rows[i].serial, rows[i].cavity)) is some(last)
        and i <= last < at
        and rows[last].serial == rows[i].serial
        and rows[last].cavity == rows[i].cavity
    }

    latest[(row.serial, row.cavity)] = at
  }

  latest
}

fn group_failures(failures: [Row]) -> List<Group> {
  claim summarizes(result, failures)

  var counts = Map<(Text, Cavity), Int>()
  for at, row in failures {
    invariant counts.values().sum() == at
    invariant every key: (Text, Cavity) {
      (counts.get(key) else 0)
        == failures[..at].count(each => each.tool == key.0 and each.cavity == key.1)
    }

    invariant every _, count in counts { count > 0 }
    invariant every each in failures[..at] { counts.has((each.tool, each.cavity)) }

    counts.increment((row.tool, row.cavity))
  }

  var groups = counts.map(((tool, cavity), failure_count) => Group { tool, cavity, failure_count })
  prove summarizes(groups, failures)

  // The worst come first.
  groups.sort_by(group => (-group.failure_count, tie_order(group.tool, group.cavity)))
  groups
}

// The order of cavities with equal counts. Comparing sizes puts position 9 before position 10.
pub fn tie_order(tool: Str, cavity: Cavity) -> (Str, Str, Int, Str) {
  (tool, cavity.connector, cavity.position.size, cavity.position)
}
