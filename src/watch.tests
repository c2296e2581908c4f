import ./samples { day_of }
import ./tally { find_counted_failures }

fn watch_of(rows: [Text], failures: Int = 2, tests: Int = 2, tool: Text? = none) -> Watch {
  day = day_of(rows.map(row => row[..]))
  Watch.new(day.rows, find_counted_failures(day.rows), Threshold { failures, tests }, tool)
}

test "a cavity is listed though each failure was repaired" {
  watch = watch_of(["A,J1,3,T1,FAIL", "A,J1,3,T1,PASS", "B,J1,3,T1,FAIL", "B,J1,3,HAND,PASS"], 2, 5)
  expect watch.list() == """
    1 cavity to watch, for at least 2 failures in 5 first tests:
    - T1: J1 cavity 3 failed 2 of 2, from A to B, and 2 of 2 in all

    """
}

test "one harness that keeps failing doesn't put its cavity on the list" {
  expect watch_of(["A,J1,3,T1,FAIL", "A,J1,3,T1,FAIL", "B,J1,3,T1,PASS", "B,J1,3,T1,FAIL"]).list()
    == "No cavity to watch.\n"
}

test "large counts have commas" {
  watch = watch_of(List.filled_by(1200, at => "S{at},J1,3,T1,FAIL"), 999, 999)
  expect watch.list().ends_with("failed 999 of 999, from S0 to S998, and 1,200 of 1,200 in all\n")
  expect watch.tool_table().ends_with("\nTotal   1,200   1,200         0  100.00%\n")
}

test "the table has a row for each tool, and a total" {
  watch = watch_of(["A,J1,3,T1,FAIL", "A,J1,4,T2,FAIL", "B,J1,3,T1,PASS", "A,J1,4,T1,PASS"])
  expect watch.tool_table() == """
    First tests, before any repair. The failing ones are in first-test-failures.csv.

    Tool   Tested  Failed  Repaired     Rate
    T2          1       1         1  100.00%
    T1          2       1         0   50.00%
    Total       3       2         1   66.67%

    """
}

test "a rate has two decimals, with halves rounded up" {
  expect rate(0, 7) == "0.00%" and rate(1, 3) == "33.33%" and rate(1, 32) == "3.13%"
  expect rate(1, 20_000) == "0.01%" and rate(1, 20_001) == "0.00%"
  expect rate(201, 20_000) == "1.01%" and rate(19_999, 20_000) == "100.00%"
}

test "one tool's first tests and repairs are still found in the whole file" {
  rows: List<Text> = [
    "A,J1,3,T1,FAIL",
    "B,J1,3,T1,FAIL",
    "C,J1,3,T10,FAIL",
    "D,J1,3,T10,FAIL",
    "A,J1,3,HAND,PASS",
    "B,J1,3,HAND,FAIL",
    "C,J1,3,T1,FAIL",
  ]

  watch = watch_of(rows, tool: "T1")
  expect watch.list() == """
    1 cavity to watch, for at least 2 failures in 2 first tests:
    - T1: J1 cavity 3 failed 2 of 2, from A to B, and 2 of 2 in all

    """
  expect watch.table_rows()[1..]
    == [["T1", "2", "2", "1", "100.00%"], ["Total", "2", "2", "1", "100.00%"]]
  expect watch.sheet([])[1..].map(cells => cells.join(","))
    == ["2,PASS,A,J1,3,T1,FAIL", "3,FAIL,B,J1,3,T1,FAIL"]
}

test "a tool that has only retests has no rate" {
  watch = watch_of(["A,J1,3,T1,FAIL", "A,J1,3,HAND,{each("PASS", "FAIL")}"], tool: "HAND")
  expect watch.list() == "No cavity to watch.\n" and watch.failures.is_empty()
  expect watch.tool_table() == """
    First tests, before any repair. The failing ones are in first-test-failures.csv.

    Tool   Tested  Failed  Repaired  Rate
    Total       0       0         0     -

    """
}
