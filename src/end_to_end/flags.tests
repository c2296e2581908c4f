// Which tools are flagged, and how the mail lists them. A > marks the lines that a test is about.
import server/scenarios
import /src/main { expect_mail }

// Cavity 4's order has H4 between H1 and H2.
test "another cavity's batch doesn't hide a flag" with scenarios {
  file = """
    serial,connector,cavity,tool,result,crimped_at
    H1,J1,3,T7,FAIL,2027-01-07 06:00
    H1,J1,4,T7,PASS,2027-01-07 05:00
    H2,J1,3,T7,FAIL,2027-01-07 06:01
    H2,J1,4,T7,PASS,2027-01-07 05:02
    H3,J1,3,T7,FAIL,2027-01-07 06:02
    H3,J1,4,T7,PASS,2027-01-07 05:03
    H4,J1,3,T7,PASS,2027-01-07 06:03
    H4,J1,4,T7,PASS,2027-01-07 05:01

    """

  text = """
      Crimp faults in day.csv: 8 rows read.

      1 tool is flagged, for a cavity that failed on three consecutive serials:
    > - T7: J1 cavity 3 failed on H1, H2 and H3

      Only the latest result of a retest counts. The failing rows are in failing-rows.csv.

      Tool   Connector  Cavity  Failures
      T7     J1         3              3
      Total                            3

      The order of crimping comes from the file's crimp times.

    """

  expect_mail("", file, text)
}

// Cavity 4's order starts with H1, H3 and H5.
test "another cavity's batch doesn't flag a good tool" with scenarios {
  file = """
    serial,connector,cavity,tool,result,crimped_at
    H1,J1,3,T7,FAIL,2027-01-07 06:00
    H1,J1,4,T7,PASS,2027-01-07 05:00
    H2,J1,3,T7,PASS,2027-01-07 06:01
    H2,J1,4,T7,PASS,2027-01-07 05:03
    H3,J1,3,T7,FAIL,2027-01-07 06:02
    H3,J1,4,T7,PASS,2027-01-07 05:01
    H4,J1,3,T7,PASS,2027-01-07 06:03
    H4,J1,4,T7,PASS,2027-01-07 05:04
    H5,J1,3,T7,FAIL,2027-01-07 06:04
    H5,J1,4,T7,PASS,2027-01-07 05:02

    """

  text = """
      Crimp faults in day.csv: 10 rows read.

    > No tool is flagged.

      Only the latest result of a retest counts. The failing rows are in failing-rows.csv.

      Tool   Connector  Cavity  Failures
      T7     J1         3              3
      Total                            3

      The order of crimping comes from the file's crimp times.

    """

  expect_mail("", file, text)
}

// H9 lacks both failing cavities. T7 crimped it between two failures, and T8 before all three.
test "a retest keeps its serial's place, and its earlier failure isn't counted" with scenarios {
  file = """
    serial,connector,cavity,tool,result,crimped_at
    H1,J1,3,T7,FAIL,2027-01-07 06:00
    H1,J1,4,T7,PASS,2027-01-07 05:00
    H1,J2,1,T8,FAIL,2027-01-07 06:00
    H1,J2,2,T8,PASS,2027-01-07 05:00
    H2,J1,3,T7,FAIL,2027-01-07 06:02
    H2,J1,4,T7,PASS,2027-01-07 05:02
    H2,J2,1,T8,FAIL,2027-01-07 06:02
    H2,J2,2,T8,PASS,2027-01-07 05:02
    H3,J1,3,T7,FAIL,2027-01-07 06:04
    H3,J1,4,T7,PASS,2027-01-07 05:04
    H3,J2,1,T8,FAIL,2027-01-07 06:04
    H3,J2,2,T8,PASS,2027-01-07 05:04
    H9,K1,1,T7,PASS,2027-01-07 06:03
    H9,K1,2,T8,PASS,2027-01-07 05:03
    H4,J2,1,T8,PASS,2027-01-07 06:06
    H2,J2,1,T8,FAIL,2027-01-07 09:00

    """

  text = """
      Crimp faults in day.csv: 16 rows read.

    > 1 tool is flagged, for a cavity that failed on three consecutive serials:
    > - T8: J2 cavity 1 failed on H1, H2 and H3

      Only the latest result of a retest counts. The failing rows are in failing-rows.csv.

      Tool   Connector  Cavity  Failures
      T7     J1         3              3
      T8     J2         1              3
      Total                            6

    > 1 failing row isn't counted, as a later row has the same serial and cavity.

      The order of crimping comes from the file's crimp times.

    """

  expect_mail("", file, text)
}

// T9 started before T2. Cavity 7's streak starts on an earlier serial, and on H2 the file has
// cavity 4 before cavity 3.
test "flags go by tool, then by their first serial, and then by the file's order" with scenarios {
  file = """
    serial,connector,cavity,tool,result,crimped_at
    H1,J1,7,T2,FAIL,2027-01-07 06:00
    H1,J2,1,T9,PASS,2027-01-07 05:00
    H2,J1,4,T2,FAIL,2027-01-07 06:12
    H2,J1,3,T2,FAIL,2027-01-07 06:11
    H2,J1,7,T2,FAIL,2027-01-07 06:13
    H2,J2,1,T9,FAIL,2027-01-07 07:00
    H3,J1,4,T2,FAIL,2027-01-07 06:22
    H3,J1,3,T2,FAIL,2027-01-07 06:21
    H3,J1,7,T2,FAIL,2027-01-07 06:23
    H3,J2,1,T9,FAIL,2027-01-07 07:10
    H4,J1,4,T2,FAIL,2027-01-07 06:32
    H4,J1,3,T2,FAIL,2027-01-07 06:31
    H4,J1,7,T2,FAIL,2027-01-07 06:33
    H4,J2,1,T9,FAIL,2027-01-07 07:20

    """

  text = """
      Crimp faults in day.csv: 14 rows read.

      2 tools are flagged, for a cavity that failed on three consecutive serials:
    > - T9: J2 cavity 1 failed on H2, H3 and H4
    > - T2: J1 cavity 7 failed on H1, H2 and H3
    > - T2: J1 cavity 4 failed on H2, H3 and H4
    > - T2: J1 cavity 3 failed on H2, H3 and H4

      Only the latest result of a retest counts. The failing rows are in failing-rows.csv.

      Tool   Connector  Cavity  Failures
      T2     J1         7              4
      T2     J1         3              3
      T2     J1         4              3
      T9     J2         1              3
      Total                           13

      The order of crimping comes from the file's crimp times.

    """

  expect_mail("", file, text)
}

// Cavity 4 puts H4 and H3 ahead of the others, so H4's pass breaks no streak.
test "between equal times, the serial that the tool started on first comes first" with scenarios {
  file = """
    serial,connector,cavity,tool,result,crimped_at
    H1,J1,3,T7,FAIL,2027-01-07 06:00
    H4,J1,3,T7,PASS,2027-01-07 06:00
    H2,J1,3,T7,FAIL,2027-01-07 06:00
    H3,J1,3,T7,FAIL,2027-01-07 06:00
    H4,J1,4,T7,PASS,2027-01-07 05:00
    H3,J1,4,T7,PASS,2027-01-07 05:01

    """

  text = """
      Crimp faults in day.csv: 6 rows read.

      1 tool is flagged, for a cavity that failed on three consecutive serials:
    > - T7: J1 cavity 3 failed on H3, H1 and H2

      Only the latest result of a retest counts. The failing rows are in failing-rows.csv.

      Tool   Connector  Cavity  Failures
      T7     J1         3              3
      Total                            3

      The order of crimping comes from the file's crimp times.

    """

  expect_mail("", file, text)
}
