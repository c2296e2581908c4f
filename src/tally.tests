import ./samples { day_of }

fn counted_lines(rows: [Str]) -> List<Int> {
  find_counted_failures(day_of(rows).rows).map(row => row.line)
}

test "only the latest result of a retested serial counts" {
  expect counted_lines(["S1,J1,3,T1,FAIL", "S1,J1,3,T1,PASS"]) == []
  expect counted_lines(["S1,J1,3,T1,PASS", "S1,J1,3,T1,FAIL"]) == [3]
  expect counted_lines(["S1,J1,3,T1,FAIL", "S2,J1,3,T1,FAIL", "S1,J1,3,T1,FAIL"]) == [3, 4]
}

test "a retest counts even if another tool made the crimp again" {
  expect counted_lines(["S1,J1,3,T1,FAIL", "S1,J1,3,T2,PASS"]) == []
}

test "a pass on another cavity doesn't hide a failure" {
  expect counted_lines(["S1,J1,3,T1,FAIL", "S1,J1,4,T1,PASS", "S1,J2,3,T1,PASS"]) == [2]
}

test "a pass on a serial or cavity that's only spelled alike doesn't hide a failure" {
  pass = each("h1,J1,3,T1,PASS", "H01,J1,3,T1,PASS", "H1,j1,3,T1,PASS", "H1,J1,03,T1,PASS")
  expect counted_lines(["H1,J1,3,T1,FAIL", pass]) == [2]
}

test "failures are grouped by tool and cavity, with the worst first" {
  day = day_of([
    "S1,J1,10,T1,FAIL",
    "S1,J2,9,T1,FAIL",
    "S1,J1,9,T1,FAIL",
    "S2,J1,9,T2,FAIL",
    "S3,J1,9,T2,FAIL",
    "S3,J1,8,T2,PASS",
  ])

  described = Tally.new(day.rows, find_counted_failures(day.rows)).groups.map(
    group => "{group.tool} {group.cavity.connector} {group.cavity.position}: {group.failure_count}"
  )
  expect described == ["T2 J1 9: 2", "T1 J1 9: 1", "T1 J1 10: 1", "T1 J2 9: 1"]
}

test "a tally of one tool has its rows, and its failures that any tool replaced" {
  (tool, expected) =
    each<(Text?, (Int, Int, Int))>((none, (5, 2, 2)), ("T1", (3, 1, 2)), ("T2", (2, 1, 0)))

  day = day_of([
    "A,J1,3,T1,FAIL", "B,J1,3,T1,FAIL", "C,J1,3,T1,FAIL", "A,J1,3,T2,PASS", "B,J1,3,T2,FAIL",
  ])
  tally = Tally.new(day.rows, find_counted_failures(day.rows), tool)
  expect (tally.row_count, tally.failures.size, tally.replaced_count) == expected
}
