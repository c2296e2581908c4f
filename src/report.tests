import ./samples { day_of, timed_day_of }

fn report_of(rows: [Str]) -> Report { Report.new("day.csv", day_of(rows)) }

test "the draft has the table, and then the unreadable rows" {
  report = report_of([
    "S1,J1,3,T1,FAIL",
    "S1,J2,12,T20,FAIL",
    "S2,J2,12,T20,FAIL",
    "S2,J1,3,T1,FAIL",
    "S2,J1,3,T1,PASS",
    "S3,J1,3,T1,\u{1b}[2J",
  ])

  expect report.draft() == """
    Crimp faults in day.csv: 5 rows read.

    No tool is flagged.

    Only the latest result of a retest counts. The failing rows are in failing-rows.csv.

    Tool   Connector  Cavity  Failures
    T20    J2         12             2
    T1     J1         3              1
    Total                            3

    1 failing row isn't counted, as a later row has the same serial and cavity.

    The order of crimping was taken to be the order in which the serials were first tested.

    1 row couldn't be read, and may change the findings above. See unreadable-rows.csv.
    - Line 7, as the result has a control character: S3,J1,3,T1,\u{fffd}[2J

    """
}

test "a clean day has no table" {
  expect report_of(["S1,J1,3,T1,PASS"]).draft() == """
    Crimp faults in day.csv: 1 row read.

    No tool is flagged.

    No failures were counted.

    The order of crimping was taken to be the order in which the serials were first tested.

    """
}

test "a flagged tool is named, with each cavity's first streak" {
  var rows = List<Text>()
  for serial in ["A", "B", "C", "D"] {
    rows.push("{serial},J1,1,T1,FAIL")
    rows.push("{serial},J1,2,T1,{if serial == "A" { "PASS" } else { "FAIL" }}")
    rows.push("{serial},J1,3,T2,{if serial == "B" { "PASS" } else { "FAIL" }}")
  }

  expect report_of(rows.map(row => row[..])).flags() == """
    1 tool is flagged, for a cavity that failed on three consecutive serials:
    - T1: J1 cavity 1 failed on A, B and C
    - T1: J1 cavity 2 failed on B, C and D

    """
}

test "the draft says when crimp times gave the order" {
  report = Report.new("day.csv", timed_day_of(["S1,J1,3,T1,PASS,2027-01-07 06:30"]))
  expect report.draft().ends_with("comes from the file's crimp times.\n")
}

test "the draft quotes the start of a long unreadable row, and the sheet has all of it" {
  (text, quoted) = each<(Text, Text)>(
    ("x".repeat(120), "x".repeat(120)),
    ("x".repeat(121), "{"x".repeat(120)}..."),
    ("x{"é".repeat(500)}", "x{"é".repeat(59)}..."),
  )

  report = report_of([text])
  reason = "it has 1 cell, and the header has 5"
  expect report.draft().ends_with("- Line 2, as {reason}: {quoted}\n")
  expect report.unreadable_sheet() == [["line", "reason", "text"], ["2", reason, text]]
}

test "a tool with two bad cavities is one flag, and two tools with the same one are two" {
  (second, expected) = each(("4,T1", "1 tool"), ("3,T2", "2 tools"))
  var rows = List<Text>()
  for serial in ["A", "B", "C"] { rows.push("{serial},J1,3,T1,FAIL") }
  for serial in ["D", "E", "F"] { rows.push("{serial},J1,{second},FAIL") }
  report = report_of(rows.map(row => row[..]))
  expect report.subject() == "Crimp faults in day.csv: {expected} flagged, 6 failures"
  expect report.draft().count(" failed on A, B and C\n") == 1
  expect report.draft().count(" failed on D, E and F\n") == 1
}

test "the draft warns if the last row may have been cut off, and still reads" {
  // The tester was writing T12 here, and then a time that's an hour ahead of UTC.
  file = each(
    "serial,connector,cavity,result,tool\nA,J1,3,FAIL,T1\nB,J1,3,FAIL,T1\nC,J1,3,FAIL,T1",
    "serial,connector,cavity,tool,result,crimped_at\n\n\nA,J1,3,T1,PASS,2027-01-07T06:15:00",
  )

  expect Report.new("day.csv", results.read(file))
    .draft()
    .ends_with(
      "\nLine 4 has no line ending, so it may have been cut off, and may change the findings above.\n"
    )
}

test "a file cut off anywhere has only true results, or the draft warns" (number: u16, turn: u8) {
  columns: List<(Text, Text)> = [
    ("serial", "H{number}"),
    ("connector", "J{number}"),
    ("cavity", "1{number}"),
    ("tool", "T{number}"),
    ("result", "FAIL"),
    ("crimped_at", "2027-01-07T06:15:{(number % 60).zero_pad(2)}.5+05:30"),
    ("ohms", "9.{number}"),
  ]

  // Any column can come last.
  first = Int(turn) % columns.size
  turned = columns[first..] + columns[..first]
  ending = each("\n", "\r\n")
  header = "{turned.map(column => column.0).join(",")}{ending}"
  line = "{turned.map(column => column.1).join(",")}{ending}"
  whole = "{header}{line}{line}"
  true_rows = results.read(whole).rows
  expect true_rows.size == 2

  for size in header.size..=whole.size {
    file = whole.first_bytes(size)
    day = results.read(file)
    warns = Report.new("day.csv", day).draft().contains("may change the findings above")
    expect warns or day.rows.all(row => true_rows.has(row))
    if file.ends_with("\n") { expect not warns }
  }
}

test "a missing line ending is reported, unless the last column is the result" {
  (name, cell) = each(("", ""), (",ohms", ",9"), (",note", ","), (",", ","))
  day = results.read("serial,connector,cavity,tool,result{name}\nA,J1,3,T1,FAIL{cell}")
  expect Report.new("day.csv", day).draft().contains("cut off") == (name != "")
}

test "a space that isn't ASCII doesn't make one tool into two, and hide its flag" {
  tool = each("T1\u{a0}", "\u{3000}T1", "T1\u{200b}")
  report = report_of(["A,J1,3,T1,FAIL", "B,J1,3,{tool},FAIL", "C,J1,3,T1,FAIL"])
  expect report.subject() == "Crimp faults in day.csv: 1 tool flagged, 3 failures"
}

test "another tool's retest still replaces a failure, in a report on one tool" {
  result = each("PASS", "FAIL")
  day = day_of(["A,J1,3,T1,FAIL", "B,J1,3,T1,FAIL", "C,J1,3,T1,FAIL", "B,J1,3,HAND,{result}"])
  expect Report.new("day.csv", day, tool: "T1").subject()
    == "Crimp faults in day.csv for T1: 0 tools flagged, 2 failures"
  expect Report.new("day.csv", day, tool: "HAND").failures_sheet()[1..].map(cells => cells[0])
    == if result == "FAIL" { ["5"] } else { [] }
}

test "a report on one tool warns of a cut-off row, though it seems to be another tool's" {
  day = results.read("serial,connector,cavity,result,tool\nA,J1,3,FAIL,T12\nB,J1,3,FAIL,T1")
  expect Report.new("day.csv", day, tool: "T12").draft().contains("\nLine 3 has no line ending")
}

test "the number of replaced failures is written like 1,200" {
  expect report_of(List.filled(1201, "A,J1,3,T1,FAIL"[..]))
    .draft()
    .contains("\n\n1,200 failing rows aren't counted, as a later row")
}

test "a replaced pass isn't mentioned, nor a failure that only an unreadable row retests" {
  report = report_of(["A,J1,3,T1,PASS", "A,J1,3,T1,FAIL", "A,J1,3,T1,OPEN"])
  expect not report.draft().contains("counted, as")
}
