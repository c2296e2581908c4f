import ./samples { day_of, timed_day_of }
import ./tally { find_counted_failures }

fn first_lines(day: results.Results) -> List<Int> { find(day.rows).map(row => row.line) }

// The line of each failed first test, and whether it was repaired.
fn repairs(rows: [Str]) -> List<(Int, Bool)> {
  day = day_of(rows)
  failures(find(day.rows), find_counted_failures(day.rows))
    .map(failure => (failure.row.line, failure.is_repaired))
}

test "a retest isn't a first test, whatever its tool and result" {
  retest = "S1,J1,3,{each("T1", "T2")},{each("PASS", "FAIL")}"
  expect first_lines(day_of(["S1,J1,3,T1,FAIL", "S2,J1,3,T1,PASS", retest])) == [2, 3]
}

test "each cavity of a serial has its own first test" {
  expect first_lines(day_of(["S1,J1,3,T1,FAIL", "S1,J1,4,T1,PASS", "S1,J2,3,T1,PASS"])) == [2, 3, 4]
}

test "the first test is the first readable row, even if a later one has an earlier crimp time" {
  day = timed_day_of([
    "S1,J1,3,T1,OPEN,2027-01-07 06:00",
    "S1,J1,3,T1,FAIL,2027-01-07 06:30",
    "S1,J1,3,T1,PASS,2027-01-07 06:10",
  ])
  expect first_lines(day) == [3]
}

test "a failure is repaired only if its latest result is a pass" {
  expect repairs(["S1,J1,3,T1,FAIL"]) == [(2, false)]
  expect repairs(["S1,J1,3,T1,FAIL", "S1,J1,3,T1,FAIL", "S1,J1,3,HAND,PASS"]) == [(2, true)]
  expect repairs(["S1,J1,3,T1,FAIL", "S1,J1,3,T1,PASS", "S1,J1,3,HAND,FAIL"]) == [(2, false)]
  expect repairs(["S1,J1,3,T1,FAIL", "S1,J1,4,T1,PASS", "S2,J1,3,T1,PASS"]) == [(2, false)]
}

test "a failure on a retest isn't a failed first test" {
  expect repairs(["S1,J1,3,T1,PASS", "S1,J1,3,T1,FAIL"]) == []
}

fn counts_for(rows: [Text]) -> List<ToolCounts> {
  day = day_of(rows.map(row => row[..]))
  firsts = find(day.rows)
  count_by_tool(firsts, failures(firsts, find_counted_failures(day.rows)))
}

test "a repair counts for the tool of the first test, and a tool with only retests has no row" {
  expect counts_for(["A,J1,3,T1,FAIL", "A,J1,4,T1,FAIL", "B,J1,3,T1,PASS", "A,J1,3,HAND,PASS"])
    == [ToolCounts { tool: "T1", tested: 3, failed: 2, repaired: 1 }]
}

test "the highest exact rate comes first, and ties go by tool" {
  // T1 and T2 both show as 0.50%.
  var rows = List<Text>()
  for (tool, failed, tested) in [("T1", 1, 201), ("T2", 1, 200), ("T9", 2, 4), ("T10", 1, 2)] {
    for at in 0..tested {
      rows.push("{tool}-{at},J1,3,{tool},{if at < failed { "FAIL" } else { "PASS" }}")
    }
  }

  expect counts_for(rows).map(counts => counts.tool) == ["T10", "T9", "T2", "T1"]
}
