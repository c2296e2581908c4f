// Reading the tester's file. A > marks the lines that a test is about.
import server/scenarios { run_command, write_file }
import /src/main { expect_mail, failure, on_machine }

test "a file that can't be used is refused" with scenarios {
  on_machine(() => {
    write_file("other.csv", "serial,result\nS1,FAIL\n")
    expect run_command("other.csv") == failure(2, "other.csv, line 1: there's no connector column")
    write_file("day.csv", "serial,connector,cavity,result\nH1,J1,3,FAIL\n")
    expect run_command("day.csv --dry-run") == failure(2, "day.csv, line 1: there's no tool column")
    expect run_command("x.csv") == failure(2, "\"x.csv\": no such file or folder")
  })
}

test "a column named Crimped At gives the order" with scenarios {
  file = """
    serial,connector,cavity,tool,result,Crimped At
    H1,J1,3,T7,FAIL,2027-01-07 06:00
    H4,J1,3,T7,PASS,2027-01-07 06:30
    H2,J1,3,T7,FAIL,2027-01-07 06:10
    H3,J1,3,T7,FAIL,2027-01-07 06:20

    """

  text = """
      Crimp faults in day.csv: 4 rows read.

      1 tool is flagged, for a cavity that failed on three consecutive serials:
    > - T7: J1 cavity 3 failed on H1, H2 and H3

      Only the latest result of a retest counts. The failing rows are in failing-rows.csv.

      Tool   Connector  Cavity  Failures
      T7     J1         3              3
      Total                            3

    > The order of crimping comes from the file's crimp times.

    """

  expect_mail("", file, text)
}

test "two columns of crimp times are refused, however they're spelled" with scenarios {
  file = """
    serial,connector,cavity,tool,result,crimped-at,CrimpedAt
    H1,J1,3,T7,FAIL,2027-01-07 06:00,2027-01-07 06:05

    """

  on_machine(() => {
    write_file("day.csv", file)
    expect run_command("day.csv --dry-run")
      == failure(2, "day.csv, line 1: there's more than one crimped_at column")
  })
}

test "a file that's cut inside a last column of notes gets a warning" with scenarios {
  file = """
    serial,connector,cavity,tool,result,note
    H1,J1,3,T7,FAIL,pull 44 N
    H2,J1,3,T7,FAIL,pull 4
    """

  text = """
      Crimp faults in day.csv: 2 rows read.

      No tool is flagged.

      Only the latest result of a retest counts. The failing rows are in failing-rows.csv.

      Tool   Connector  Cavity  Failures
      T7     J1         3              2
      Total                            2

      The order of crimping was taken to be the order in which the serials were first tested.

    > Line 3 has no line ending, so it may have been cut off, and may change the findings above.

    """

  expect_mail("", file, text)
}

test "a file is read whatever its separator, line endings, case and offsets" with scenarios {
  lines: List<Str> = [
    "\u{feff}Result;Note;TOOL;Cavity;Connector;Serial;Crimped_At",
    `fail;"open; 9 ohm"; T7 ;3;J1;H1;2027-01-07T07:00+01:00`,
    "Pass;;T7;3;J1;H4;2027-01-07T06:30Z",
    "",
    "FAIL;;T7;3;J1;H2;2027-01-07T07:10+01:00",
    "Fail;;T7;3;J1;H3;2027-01-07T07:20+01:00",
  ]
  file = "{lines.join("\r\n")}\r\n"

  text = """
    > Crimp faults in day.csv: 4 rows read.

      1 tool is flagged, for a cavity that failed on three consecutive serials:
    > - T7: J1 cavity 3 failed on H1, H2 and H3

      Only the latest result of a retest counts. The failing rows are in failing-rows.csv.

      Tool   Connector  Cavity  Failures
      T7     J1         3              3
      Total                            3

      The order of crimping comes from the file's crimp times.

    """

  expect_mail("", file, text)
}

test "the first 20 unreadable rows are quoted, each with its reason" with scenarios {
  var file = """
    serial,connector,cavity,tool,result,crimped_at
    H1,J1,3,T7,PASS,2027-01-07 06:00
    H2,J1,3,,FAIL,2027-01-07 06:10
    H3,J1,3,T7,FAIL,2027-01-07
    H4,"J1,3,T7,FAIL,2027-01-07 06:30
    H5,J1,3,T7,SHORT,2027-01-07 06:40
    H6,J1,3,T7,FAIL,{"x".repeat(110)},y

    """
  for number in 7..=23 { file.add("H{number}\n") }

  text = """
      Crimp faults in day.csv: 1 row read.

      No tool is flagged.

      No failures were counted.

      The order of crimping comes from the file's crimp times.

    > 22 rows couldn't be read, and may change the findings above. See unreadable-rows.csv.
    > - Line 3, as the tool is blank: H2,J1,3,,FAIL,2027-01-07 06:10
    > - Line 4, as the crimped_at isn't a time such as 2027-01-07 06:30:00: H3,J1,3,T7,FAIL,2027-01-07
    > - Line 5, as a quote isn't closed: H4,"J1,3,T7,FAIL,2027-01-07 06:30
    > - Line 6, as the result isn't PASS or FAIL: H5,J1,3,T7,SHORT,2027-01-07 06:40
    > - Line 7, as it has 7 cells, and the header has 6: H6,J1,3,T7,FAIL,{"x".repeat(104)}...
    > - Line 8, as it has 1 cell, and the header has 6: H7
    > - Line 9, as it has 1 cell, and the header has 6: H8
    > - Line 10, as it has 1 cell, and the header has 6: H9
    > - Line 11, as it has 1 cell, and the header has 6: H10
    > - Line 12, as it has 1 cell, and the header has 6: H11
    > - Line 13, as it has 1 cell, and the header has 6: H12
    > - Line 14, as it has 1 cell, and the header has 6: H13
    > - Line 15, as it has 1 cell, and the header has 6: H14
    > - Line 16, as it has 1 cell, and the header has 6: H15
    > - Line 17, as it has 1 cell, and the header has 6: H16
    > - Line 18, as it has 1 cell, and the header has 6: H17
    > - Line 19, as it has 1 cell, and the header has 6: H18
    > - Line 20, as it has 1 cell, and the header has 6: H19
    > - Line 21, as it has 1 cell, and the header has 6: H20
    > - Line 22, as it has 1 cell, and the header has 6: H21
    > - And 2 more.

    """

  expect_mail("", file, text)
}
