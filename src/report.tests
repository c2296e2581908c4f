import ./samples { day_of }

fn report_of(rows: [Str]) -> Report { Report.new("day.csv", day_of(rows)) }

test "the draft has the table, and then the unreadable rows" {
  report = report_of([
    "S1,J1,3,T1,FAIL",
    "S1,J2,12,T20,FAIL",
    "S2,J2,12,T20,FAIL",
    "S2,J1,3,T1,FAIL",
    "S2,J1,3,T1,PASS",
    "S3,J1,3,T1,\u{1b}[2J",
  ])

  expect report.draft() == """
    Crimp faults in day.csv: 5 rows read.

    Failures, counting only the latest result of a retest:

    Tool   Connector  Cavity  Failures
    T20    J2         12             2
    T1     J1         3              1
    Total                            3

    1 row couldn't be read, and may change the findings above:
    - Line 7, as the result has a control character: S3,J1,3,T1,\u{fffd}[2J

    """
}

test "a clean day has no table" {
  expect report_of(["S1,J1,3,T1,PASS"]).draft() == """
    Crimp faults in day.csv: 1 row read.

    No failures were counted.

    """
}
