// What --watch adds to the mail. A > marks the lines that a test is about.
import server/scenarios { checkpoint, run_command }
import /src/main { expect_mail, on_machine, send }

test "--watch puts its count in the subject, and its list after the flags" with scenarios {
  (value, count, list) = each(
    ("3/10", "1 cavity", "1 cavity to watch, for at least 3 failures in 10 first tests:"),
    ("02/0002", "1 cavity", "1 cavity to watch, for at least 2 failures in 2 first tests:"),
    ("999/999", "0 cavities", "No cavity to watch."),
  )

  on_machine(() => {
    since = checkpoint()
    ended = run_command("{send} --watch {value}")
    expect ended.exit_code == 0 and ended.stdout.contains("S1, S2 and S3\n\n{list}\n")
    expect since.outgoing_calls("MAIL")[0].header("subject")
      == "Crimp faults in day.csv: 1 tool flagged, 3 failures, {count} to watch, 1 unreadable row"
  })
}

test "repairs don't hide a cavity from --watch" with scenarios {
  file = """
    serial,connector,cavity,tool,result
    H1,J1,3,T7,FAIL
    H1,J2,1,T9,PASS
    H2,J1,3,T7,FAIL
    H2,J2,1,T9,PASS
    H3,J1,3,T7,FAIL
    H3,J2,1,T9,PASS
    H4,J1,3,T7,PASS
    H4,J2,1,T9,PASS
    H1,J1,3,T7,PASS
    H2,J1,3,T7,PASS
    H3,J1,3,T7,PASS

    """

  text = """
      Crimp faults in day.csv: 11 rows read.

    > No tool is flagged.

    > 1 cavity to watch, for at least 3 failures in 10 first tests:
    > - T7: J1 cavity 3 failed 3 of 4, from H1 to H4, and 3 of 4 in all

    > No failures were counted.

      3 failing rows aren't counted, as a later row has the same serial and cavity.

      First tests, before any repair. The failing ones are in first-test-failures.csv.

      Tool   Tested  Failed  Repaired    Rate
      T7          4       3         3  75.00%
      T9          4       0         0   0.00%
      Total       8       3         3  37.50%

      The order of crimping was taken to be the order in which the serials were first tested.

    """

  expect_mail("--watch 3/10", file, text)
}

test "a cavity that only every other harness has is watched" with scenarios {
  file = """
    serial,connector,cavity,tool,result
    H1,J1,3,T7,PASS
    H2,K1,3,T7,PASS
    H3,J1,3,T7,FAIL
    H4,K1,3,T7,PASS
    H5,J1,3,T7,FAIL
    H6,K1,3,T7,PASS
    H7,J1,3,T7,FAIL

    """

  text = """
      Crimp faults in day.csv: 7 rows read.

    > No tool is flagged.

    > 1 cavity to watch, for at least 3 failures in 3 first tests:
    > - T7: J1 cavity 3 failed 3 of 3, from H3 to H7, and 3 of 4 in all

      Only the latest result of a retest counts. The failing rows are in failing-rows.csv.

      Tool   Connector  Cavity  Failures
      T7     J1         3              3
      Total                            3

      First tests, before any repair. The failing ones are in first-test-failures.csv.

      Tool   Tested  Failed  Repaired    Rate
      T7          7       3         0  42.86%
      Total       7       3         0  42.86%

      The order of crimping was taken to be the order in which the serials were first tested.

    """

  expect_mail("--watch 3/3", file, text)
}

// T1 fails four times, but never three times in one stretch.
test "the watch list shows each cavity's worst stretch, with the worst first" with scenarios {
  file = """
    serial,connector,cavity,tool,result
    H1,J1,1,T1,FAIL
    H1,J1,2,T2,PASS
    H1,J1,9,T3,PASS
    H1,J1,10,T3,FAIL
    H1,J2,1,T4,FAIL
    H2,J1,1,T1,PASS
    H2,J1,2,T2,PASS
    H2,J1,9,T3,FAIL
    H2,J1,10,T3,PASS
    H2,J2,1,T4,FAIL
    H3,J1,1,T1,FAIL
    H3,J1,2,T2,FAIL
    H3,J1,9,T3,FAIL
    H3,J1,10,T3,FAIL
    H3,J2,1,T4,PASS
    H4,J1,1,T1,PASS
    H4,J1,2,T2,FAIL
    H4,J1,9,T3,PASS
    H4,J1,10,T3,FAIL
    H4,J2,1,T4,FAIL
    H5,J1,1,T1,FAIL
    H5,J1,2,T2,FAIL
    H5,J1,9,T3,FAIL
    H5,J1,10,T3,PASS
    H5,J2,1,T4,FAIL
    H6,J1,1,T1,PASS
    H6,J1,2,T2,PASS
    H6,J1,9,T3,PASS
    H6,J1,10,T3,PASS
    H6,J2,1,T4,FAIL
    H7,J1,1,T1,FAIL
    H7,J1,2,T2,PASS
    H7,J1,9,T3,PASS
    H7,J1,10,T3,FAIL
    H7,J2,1,T4,FAIL

    """

  text = """
      Crimp faults in day.csv: 35 rows read.

      2 tools are flagged, for a cavity that failed on three consecutive serials:
      - T2: J1 cavity 2 failed on H3, H4 and H5
      - T4: J2 cavity 1 failed on H4, H5 and H6

    > 4 cavities to watch, for at least 3 failures in 4 first tests:
    > - T4: J2 cavity 1 failed 4 of 4, from H4 to H7, and 6 of 7 in all
    > - T2: J1 cavity 2 failed 3 of 4, from H2 to H5, and 3 of 7 in all
    > - T3: J1 cavity 9 failed 3 of 4, from H2 to H5, and 3 of 7 in all
    > - T3: J1 cavity 10 failed 3 of 4, from H1 to H4, and 4 of 7 in all

      Only the latest result of a retest counts. The failing rows are in failing-rows.csv.

      Tool   Connector  Cavity  Failures
      T4     J2         1              6
      T1     J1         1              4
      T3     J1         10             4
      T2     J1         2              3
      T3     J1         9              3
      Total                           20

      First tests, before any repair. The failing ones are in first-test-failures.csv.

      Tool   Tested  Failed  Repaired    Rate
      T4          7       6         0  85.71%
      T1          7       4         0  57.14%
      T3         14       7         0  50.00%
      T2          7       3         0  42.86%
      Total      35      20         0  57.14%

      The order of crimping was taken to be the order in which the serials were first tested.

    """

  expect_mail("--watch 3/4", file, text)
}

// H2's pass is between the two failures in the file, but it was crimped after both.
test "a stretch goes by each first test's own crimp time" with scenarios {
  file = """
    serial,connector,cavity,tool,result,crimped_at
    H1,J1,1,T1,FAIL,2027-01-07 06:10
    H1,J1,2,T1,PASS,2027-01-07 06:11
    H2,J1,1,T1,PASS,2027-01-07 06:30
    H2,J1,2,T1,PASS,2027-01-07 06:12
    H3,J1,1,T1,FAIL,2027-01-07 06:20
    H3,J1,2,T1,PASS,2027-01-07 06:21
    H1,J1,1,T1,PASS,2027-01-07 07:00

    """

  text = """
      Crimp faults in day.csv: 7 rows read.

      No tool is flagged.

      1 cavity to watch, for at least 2 failures in 2 first tests:
    > - T1: J1 cavity 1 failed 2 of 2, from H1 to H3, and 2 of 3 in all

      Only the latest result of a retest counts. The failing rows are in failing-rows.csv.

      Tool   Connector  Cavity  Failures
      T1     J1         1              1
      Total                            1

      1 failing row isn't counted, as a later row has the same serial and cavity.

      First tests, before any repair. The failing ones are in first-test-failures.csv.

      Tool   Tested  Failed  Repaired    Rate
      T1          6       2         1  33.33%
      Total       6       2         1  33.33%

      The order of crimping comes from the file's crimp times.

    """

  expect_mail("--watch 2/2", file, text)
}

// T7's latest results for H1 and H2 are failures, but only H2 failed its first test.
test "first tests and latest results are counted apart" with scenarios {
  file = """
    serial,connector,cavity,tool,result
    H1,J1,3,T7,PASS
    H2,J1,3,T7,FAIL
    H3,J1,3,T7,OPEN
    H4,J1,3,T8,FAIL
    H1,J1,3,T7,FAIL
    H2,J1,3,T7,PASS
    H2,J1,3,T7,FAIL
    H3,J1,3,T7,PASS
    H4,J1,3,HAND,PASS

    """

  text = """
      Crimp faults in day.csv: 8 rows read.

      No tool is flagged.

      No cavity to watch.

      Only the latest result of a retest counts. The failing rows are in failing-rows.csv.

      Tool   Connector  Cavity  Failures
    > T7     J1         3              2
      Total                            2

      2 failing rows aren't counted, as a later row has the same serial and cavity.

      First tests, before any repair. The failing ones are in first-test-failures.csv.

      Tool   Tested  Failed  Repaired     Rate
    > T8          1       1         1  100.00%
    > T7          3       1         0   33.33%
      Total       4       2         1   50.00%

      The order of crimping was taken to be the order in which the serials were first tested.

      1 row couldn't be read, and may change the findings above. See unreadable-rows.csv.
      - Line 4, as the result isn't PASS or FAIL: H3,J1,3,T7,OPEN

    """

  expect_mail("--watch 2/5", file, text)
}

// T2's rate is exactly 3.125%.
test "tools go by their rate, whose halves are rounded up" with scenarios {
  var file = """
    serial,connector,cavity,tool,result
    H1,J1,1,T2,FAIL
    H1,J1,2,T9,PASS
    H1,J1,3,T10,PASS
    H1,J1,4,T3,FAIL
    H2,J1,1,T2,PASS
    H2,J1,2,T9,PASS
    H2,J1,3,T10,PASS
    H2,J1,4,T3,PASS
    H3,J1,1,T2,PASS
    H3,J1,2,T9,PASS
    H3,J1,4,T3,FAIL

    """
  for number in 4..=32 { file.add("H{number},J1,1,T2,PASS\n") }

  text = """
      Crimp faults in day.csv: 40 rows read.

      No tool is flagged.

      1 cavity to watch, for at least 2 failures in 10 first tests:
      - T3: J1 cavity 4 failed 2 of 3, from H1 to H3, and 2 of 3 in all

      Only the latest result of a retest counts. The failing rows are in failing-rows.csv.

      Tool   Connector  Cavity  Failures
      T3     J1         4              2
      T2     J1         1              1
      Total                            3

      First tests, before any repair. The failing ones are in first-test-failures.csv.

      Tool   Tested  Failed  Repaired    Rate
    > T3          3       2         0  66.67%
    > T2         32       1         0   3.13%
    > T10         2       0         0   0.00%
    > T9          3       0         0   0.00%
      Total      40       3         0   7.50%

      The order of crimping was taken to be the order in which the serials were first tested.

    """

  expect_mail("--watch 2/10", file, text)
}

// The mail has neither a watch list nor a table by tool.
test "with no readable row, --watch leaves the text as it is" with scenarios {
  file = """
    serial,connector,cavity,tool,result
    H1,J1,3,T7,OPEN

    """

  text = """
    > Crimp faults in day.csv: 0 rows read.

      No tool is flagged.

      No failures were counted.

      The order of crimping was taken to be the order in which the serials were first tested.

      1 row couldn't be read, and may change the findings above. See unreadable-rows.csv.
      - Line 2, as the result isn't PASS or FAIL: H1,J1,3,T7,OPEN

    """

  expect_mail("--watch 3/10", file, text)
}
