// Reading the tester's file. A > marks the lines that a test is about.
import server/scenarios { run_command, write_file }
import /src/main { expect_mail, failure, on_machine }

test "a file that can't be used is refused" with scenarios {
  on_machine(() => {
    write_file("other.csv", "serial,result\nS1,FAIL\n")
    expect run_command("other.csv") == failure(2, "other.csv, line 1: there's no connector column")
    expect run_command("x.csv") == failure(2, "\"x.csv\": no such file or folder")
  })
}

test "a column named Crimped At gives the order" with scenarios {
  file = """
    serial,connector,cavity,tool,result,Crimped At
    H1,J1,3,T7,FAIL,2027-01-07 06:00
    H4,J1,3,T7,PASS,2027-01-07 06:30
    H2,J1,3,T7,FAIL,2027-01-07 06:10
    H3,J1,3,T7,FAIL,2027-01-07 06:20

    """

  text = """
      Crimp faults in day.csv: 4 rows read.

      1 tool is flagged, for a cavity that failed on three consecutive serials:
    > - T7: J1 cavity 3 failed on H1, H2 and H3

      Only the latest result of a retest counts. The failing rows are in failing-rows.csv.

      Tool   Connector  Cavity  Failures
      T7     J1         3              3
      Total                            3

    > The order of crimping comes from the file's crimp times.

    """

  expect_mail("", file, text)
}

test "two columns of crimp times are refused, however they're spelled" with scenarios {
  file = """
    serial,connector,cavity,tool,result,crimped-at,CrimpedAt
    H1,J1,3,T7,FAIL,2027-01-07 06:00,2027-01-07 06:05

    """

  on_machine(() => {
    write_file("day.csv", file)
    expect run_command("day.csv --dry-run")
      == failure(2, "day.csv, line 1: there's more than one crimped_at column")
  })
}

test "a file that's cut inside a last column of notes gets a warning" with scenarios {
  file = """
    serial,connector,cavity,tool,result,note
    H1,J1,3,T7,FAIL,pull 44 N
    H2,J1,3,T7,FAIL,pull 4
    """

  text = """
      Crimp faults in day.csv: 2 rows read.

      No tool is flagged.

      Only the latest result of a retest counts. The failing rows are in failing-rows.csv.

      Tool   Connector  Cavity  Failures
      T7     J1         3              2
      Total                            2

      The order of crimping was taken to be the order in which the serials were first tested.

    > Line 3 has no line ending, so it may have been cut off, and may change the findings above.

    """

  expect_mail("", file, text)
}
