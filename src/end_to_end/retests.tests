// The failures that a later row replaced. A > marks the lines that a test is about.
import server/scenarios
import /src/main { expect_mail }

test "serials that only look like retests don't pass for a clean day" with scenarios {
  file = """
    serial,connector,cavity,tool,result
    2.70107E+11,J1,3,T7,FAIL
    2.70107E+11,J1,3,T7,FAIL
    2.70107E+11,J1,3,T7,FAIL
    2.70107E+11,J1,3,T7,PASS

    """

  text = """
      Crimp faults in day.csv: 4 rows read.

      No tool is flagged.

      No failures were counted.

    > 3 failing rows aren't counted, as a later row has the same serial and cavity.

      The order of crimping was taken to be the order in which the serials were first tested.

    """

  expect_mail("", file, text)
}

test "failures that another tool recrimped don't pass for a clean day" with scenarios {
  file = """
    serial,connector,cavity,tool,result
    H1,J1,3,T7,FAIL
    H2,J1,3,T7,FAIL
    H3,J1,3,T7,FAIL
    H3,J2,1,T9,FAIL
    H1,J1,3,HAND,FAIL
    H2,J1,3,HAND,FAIL
    H3,J1,3,HAND,FAIL
    H3,J2,1,T7,PASS

    """

  text = """
      Crimp faults in day.csv for T7: 4 rows read.

      No tool is flagged.

      No failures were counted.

    > 3 failing rows aren't counted, as a later row has the same serial and cavity.

      The order of crimping was taken to be the order in which the serials were first tested.

    """

  expect_mail("--tool T7", file, text)
}
