// What --tool leaves in the mail, and the names that it refuses. A > marks the lines that a test is
// about.
import server/scenarios { checkpoint, run_command, write_file }
import /src/main { expect_mail, failure, on_machine, send }

const three_tools = """
  serial,connector,cavity,tool,result
  H1,J1,3,T7,FAIL
  H1,J2,1,T9,FAIL
  H1,J2,2,T4,PASS
  H2,J1,3,T7,FAIL
  H2,J2,1,T9,FAIL
  H2,J2,2,T4,PASS
  H3,J1,3,T7,FAIL
  H3,J2,1,T9,FAIL
  H3,J2,2,T4,PASS
  H4,J1,3,T7,PASS
  H4,J2,1,T9,FAIL
  H4,J2,2,T4,PASS

  """

// T9 would be flagged too.
test "--tool leaves out the other tools" with scenarios {
  text = """
    > Crimp faults in day.csv for T7: 4 rows read.

    > 1 tool is flagged, for a cavity that failed on three consecutive serials:
    > - T7: J1 cavity 3 failed on H1, H2 and H3

      Only the latest result of a retest counts. The failing rows are in failing-rows.csv.

      Tool   Connector  Cavity  Failures
    > T7     J1         3              3
    > Total                            3

      The order of crimping was taken to be the order in which the serials were first tested.

    """

  expect_mail("--tool T7", three_tools, text)
}

test "a tool with no failures still gets its report" with scenarios {
  text = """
    > Crimp faults in day.csv for T4: 4 rows read.

      No tool is flagged.

    > No failures were counted.

      The order of crimping was taken to be the order in which the serials were first tested.

    """

  expect_mail("--tool T4", three_tools, text)
}

test "T1 isn't T10, and its crimp times still give its order" with scenarios {
  file = """
    serial,connector,cavity,tool,result,crimped_at
    H1,J1,9,T1,FAIL,2027-01-07 06:00:00
    H1,J1,10,T1,FAIL,2027-01-07 06:00:05
    H1,J2,1,T10,FAIL,2027-01-07 06:01:00
    H4,J1,9,T1,PASS,2027-01-07 06:30:00
    H4,J1,10,T1,FAIL,2027-01-07 06:30:05
    H4,J2,1,T10,FAIL,2027-01-07 06:31:00
    H2,J1,9,T1,FAIL,2027-01-07 06:10:00
    H2,J1,10,T1,PASS,2027-01-07 06:10:05
    H2,J2,1,T10,FAIL,2027-01-07 06:11:00
    H3,J1,9, T1 ,FAIL,2027-01-07 06:20:00
    H3,J1,10,T1,PASS,2027-01-07 06:20:05
    H3,J2,1,T10,PASS,2027-01-07 06:21:00

    """

  text = """
    > Crimp faults in day.csv for T1: 8 rows read.

      1 tool is flagged, for a cavity that failed on three consecutive serials:
    > - T1: J1 cavity 9 failed on H1, H2 and H3

      Only the latest result of a retest counts. The failing rows are in failing-rows.csv.

      Tool   Connector  Cavity  Failures
      T1     J1         9              3
      T1     J1         10             2
      Total                            5

      The order of crimping comes from the file's crimp times.

    """

  expect_mail("--tool T1", file, text)
}

test "--tool narrows what --watch adds" with scenarios {
  file = """
    serial,connector,cavity,tool,result
    H1,J1,3,T7,FAIL
    H1,J2,1,T9,FAIL
    H2,J1,3,T7,FAIL
    H2,J2,1,T9,PASS
    H3,J1,3,T7,FAIL
    H3,J2,1,T9,FAIL
    H1,J2,1,T9,PASS

    """

  text = """
      Crimp faults in day.csv for T9: 4 rows read.

      No tool is flagged.

    > 1 cavity to watch, for at least 2 failures in 3 first tests:
    > - T9: J2 cavity 1 failed 2 of 3, from H1 to H3, and 2 of 3 in all

      Only the latest result of a retest counts. The failing rows are in failing-rows.csv.

      Tool   Connector  Cavity  Failures
      T9     J2         1              1
      Total                            1

      1 failing row isn't counted, as a later row has the same serial and cavity.

      First tests, before any repair. The failing ones are in first-test-failures.csv.

      Tool   Tested  Failed  Repaired    Rate
    > T9          3       2         1  66.67%
    > Total       3       2         1  66.67%

      The order of crimping was taken to be the order in which the serials were first tested.

    """

  expect_mail("--tool T9 --watch 2/3", file, text)
}

test "the lead gets the mail about one tool, even if it has no failures" with scenarios {
  (tool, counts) = each(("T7", "1 tool flagged, 3 failures"), ("T4", "0 tools flagged, 0 failures"))
  on_machine(() => {
    write_file("logs/day.csv", three_tools)
    since = checkpoint()
    expect run_command("{send} --tool {tool}").exit_code == 0
    mails = since.outgoing_calls("MAIL")
    expect mails.size == 1 and not mails[0].contains("T9")
    expect mails[0].header("subject") == "Crimp faults in day.csv for {tool}: {counts}"
  })
}

test "a name that no readable row has is refused, and nothing is printed or sent" with scenarios {
  (file, name) = each<(Text, Text)>(
    (three_tools, "t7"),
    (three_tools, "T"),
    (three_tools, "T70"),
    (three_tools, "T7 "),
    (three_tools, ""),
    (three_tools, "H1"),
    ("{three_tools}H5,J1,3,T8,OPEN\n", "T8"),
    ("serial,connector,cavity,tool,result\n", "T7"),
  )

  on_machine(() => {
    write_file("logs/day.csv", file)
    since = checkpoint()
    for options in ["", "--dry-run", "--edit", "--watch 2/3"] {
      expect run_command("{send} {options} --tool '{name}'")
        == failure(2, "--tool: no readable row of logs/day.csv names \"{name}\"")
    }

    expect since.outgoing_calls("MAIL").is_empty()
  })
}

test "--tool takes just one name" with scenarios {
  on_machine(() => {
    write_file("logs/day.csv", three_tools)
    since = checkpoint()
    for value in ["T7 --tool T9 --dry-run", "T7 --tool T9", "T7 --tool T7", "", "--dry-run"] {
      ended = run_command("{send} --tool {value}")
      expect ended.exit_code == 2 and ended.stdout == "" and ended.stderr.contains("--tool")
    }

    expect since.outgoing_calls("MAIL").is_empty()
  })
}

test "a tool that has only retests has failures, but no first tests" with scenarios {
  file = """
    serial,connector,cavity,tool,result
    H1,J1,3,T7,FAIL
    H2,J1,3,T7,FAIL
    H1,J1,3,HAND,FAIL
    H2,J1,3,HAND,FAIL
    H1,J1,3,HAND,PASS

    """

  text = """
      Crimp faults in day.csv for HAND: 3 rows read.

      No tool is flagged.

    > No cavity to watch.

      Only the latest result of a retest counts. The failing rows are in failing-rows.csv.

      Tool   Connector  Cavity  Failures
    > HAND   J1         3              1
      Total                            1

    > 1 failing row isn't counted, as a later row has the same serial and cavity.

      First tests, before any repair. The failing ones are in first-test-failures.csv.

      Tool   Tested  Failed  Repaired  Rate
    > Total       0       0         0     -

      The order of crimping was taken to be the order in which the serials were first tested.

    """

  expect_mail("--tool HAND --watch 2/3", file, text)
}

test "an unreadable row and a cut-off one are shown, whichever tool they name" with scenarios {
  file = """
    serial,connector,cavity,result,tool
    H1,J1,3,FAIL,T12
    H1,J2,1,OPEN,T9
    H2,J1,3,FAIL,T12
    H3,J1,3,FAIL,T1
    """

  text = """
      Crimp faults in day.csv for T12: 2 rows read.

      No tool is flagged.

      Only the latest result of a retest counts. The failing rows are in failing-rows.csv.

      Tool   Connector  Cavity  Failures
      T12    J1         3              2
      Total                            2

      The order of crimping was taken to be the order in which the serials were first tested.

    > 1 row couldn't be read, and may change the findings above. See unreadable-rows.csv.
    > - Line 3, as the result isn't PASS or FAIL: H1,J2,1,OPEN,T9

    > Line 5 has no line ending, so it may have been cut off, and may change the findings above.

    """

  expect_mail("--tool T12", file, text)
}
