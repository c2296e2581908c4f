// These tests run the real main on a simulated machine.
import server/scenarios { CommandResult, checkpoint, mail_relay_address, run_command, write_file }

const day = """
  serial,connector,cavity,tool,result
  S1,J1,3,T1,FAIL
  S2,J1,3,T1,FAIL
  S3,J1,3,T1,FAIL
  S3,J1,4,T1,FA
  """

pub const send = "logs/day.csv --to lead@plant.example --from qe@plant.example"

// The text of the mail about `day`.
pub fn draft() -> Text { Report.new("day.csv", results.read(day)).draft() }

// The machine has a relay, and `day` in logs/day.csv.
pub fn on_machine(scene: fn()) {
  scenarios.run(
    main,
    autostart: false,
    settings: ["SMTP={mail_relay_address("smtp")}"],
    files: [("logs/day.csv", day)],
    scene,
  )
}

pub fn failure(exit_code: Int, text: Str, stdout: Str = "") -> CommandResult {
  CommandResult { exit_code, stdout, stderr: "crimp-mailer: {text}\n" }
}

test "a file that can't be used is refused" with scenarios {
  on_machine(() => {
    write_file("other.csv", "serial,result\nS1,FAIL\n")
    expect run_command("other.csv") == failure(2, "other.csv, line 1: there's no connector column")
    expect run_command("x.csv") == failure(2, "\"x.csv\": no such file or folder")
  })
}

test "--watch puts its count in the subject, and its list after the flags" with scenarios {
  (value, count, list) = each(
    ("3/10", "1 cavity", "1 cavity to watch, for at least 3 failures in 10 first tests:"),
    ("02/0002", "1 cavity", "1 cavity to watch, for at least 2 failures in 2 first tests:"),
    ("999/999", "0 cavities", "No cavity to watch."),
  )

  on_machine(() => {
    since = checkpoint()
    ended = run_command("{send} --watch {value}")
    expect ended.exit_code == 0 and ended.stdout.contains("S1, S2 and S3\n\n{list}\n")
    expect since.outgoing_calls("MAIL")[0].header("subject")
      == "Crimp faults in day.csv: 1 tool flagged, 3 failures, {count} to watch, 1 unreadable row"
  })
}

fn expect_dry_run(options: Str, file: Str, text: Str) {
  on_machine(() => {
    write_file("day.csv", file)
    expect run_command("day.csv --dry-run {options}") == CommandResult { stdout: text }
  })
}

fn expect_watched(value: Str, file: Str, text: Str) {
  expect_dry_run("--watch {value}", file, text)
}

test "repairs don't hide a cavity from --watch" with scenarios {
  file = """
    serial,connector,cavity,tool,result
    H1,J1,3,T7,FAIL
    H1,J2,1,T9,PASS
    H2,J1,3,T7,FAIL
    H2,J2,1,T9,PASS
    H3,J1,3,T7,FAIL
    H3,J2,1,T9,PASS
    H4,J1,3,T7,PASS
    H4,J2,1,T9,PASS
    H1,J1,3,T7,PASS
    H2,J1,3,T7,PASS
    H3,J1,3,T7,PASS

    """

  text = """
    Crimp faults in day.csv: 11 rows read.

    No tool is flagged.

    1 cavity to watch, for at least 3 failures in 10 first tests:
    - T7: J1 cavity 3 failed 3 of 4, from H1 to H4, and 3 of 4 in all

    No failures were counted.

    3 failing rows aren't counted, as a later row has the same serial and cavity.

    First tests, before any repair. The failing ones are in first-test-failures.csv.

    Tool   Tested  Failed  Repaired    Rate
    T7          4       3         3  75.00%
    T9          4       0         0   0.00%
    Total       8       3         3  37.50%

    The order of crimping was taken to be the order in which the serials were first tested.

    """

  expect_watched("3/10", file, text)
}

test "a cavity that only every other harness has is watched" with scenarios {
  file = """
    serial,connector,cavity,tool,result
    H1,J1,3,T7,PASS
    H2,K1,3,T7,PASS
    H3,J1,3,T7,FAIL
    H4,K1,3,T7,PASS
    H5,J1,3,T7,FAIL
    H6,K1,3,T7,PASS
    H7,J1,3,T7,FAIL

    """

  text = """
    Crimp faults in day.csv: 7 rows read.

    No tool is flagged.

    1 cavity to watch, for at least 3 failures in 3 first tests:
    - T7: J1 cavity 3 failed 3 of 3, from H3 to H7, and 3 of 4 in all

    Only the latest result of a retest counts. The failing rows are in failing-rows.csv.

    Tool   Connector  Cavity  Failures
    T7     J1         3              3
    Total                            3

    First tests, before any repair. The failing ones are in first-test-failures.csv.

    Tool   Tested  Failed  Repaired    Rate
    T7          7       3         0  42.86%
    Total       7       3         0  42.86%

    The order of crimping was taken to be the order in which the serials were first tested.

    """

  expect_watched("3/3", file, text)
}

test "the watch list shows each cavity's worst stretch, with the worst first" with scenarios {
  file = """
    serial,connector,cavity,tool,result
    H1,J1,1,T1,FAIL
    H1,J1,2,T2,PASS
    H1,J1,9,T3,PASS
    H1,J1,10,T3,FAIL
    H1,J2,1,T4,FAIL
    H2,J1,1,T1,PASS
    H2,J1,2,T2,PASS
    H2,J1,9,T3,FAIL
    H2,J1,10,T3,PASS
    H2,J2,1,T4,FAIL
    H3,J1,1,T1,FAIL
    H3,J1,2,T2,FAIL
    H3,J1,9,T3,FAIL
    H3,J1,10,T3,FAIL
    H3,J2,1,T4,PASS
    H4,J1,1,T1,PASS
    H4,J1,2,T2,FAIL
    H4,J1,9,T3,PASS
    H4,J1,10,T3,FAIL
    H4,J2,1,T4,FAIL
    H5,J1,1,T1,FAIL
    H5,J1,2,T2,FAIL
    H5,J1,9,T3,FAIL
    H5,J1,10,T3,PASS
    H5,J2,1,T4,FAIL
    H6,J1,1,T1,PASS
    H6,J1,2,T2,PASS
    H6,J1,9,T3,PASS
    H6,J1,10,T3,PASS
    H6,J2,1,T4,FAIL
    H7,J1,1,T1,FAIL
    H7,J1,2,T2,PASS
    H7,J1,9,T3,PASS
    H7,J1,10,T3,FAIL
    H7,J2,1,T4,FAIL

    """

  text = """
    Crimp faults in day.csv: 35 rows read.

    2 tools are flagged, for a cavity that failed on three consecutive serials:
    - T2: J1 cavity 2 failed on H3, H4 and H5
    - T4: J2 cavity 1 failed on H4, H5 and H6

    4 cavities to watch, for at least 3 failures in 4 first tests:
    - T4: J2 cavity 1 failed 4 of 4, from H4 to H7, and 6 of 7 in all
    - T2: J1 cavity 2 failed 3 of 4, from H2 to H5, and 3 of 7 in all
    - T3: J1 cavity 9 failed 3 of 4, from H2 to H5, and 3 of 7 in all
    - T3: J1 cavity 10 failed 3 of 4, from H1 to H4, and 4 of 7 in all

    Only the latest result of a retest counts. The failing rows are in failing-rows.csv.

    Tool   Connector  Cavity  Failures
    T4     J2         1              6
    T1     J1         1              4
    T3     J1         10             4
    T2     J1         2              3
    T3     J1         9              3
    Total                           20

    First tests, before any repair. The failing ones are in first-test-failures.csv.

    Tool   Tested  Failed  Repaired    Rate
    T4          7       6         0  85.71%
    T1          7       4         0  57.14%
    T3         14       7         0  50.00%
    T2          7       3         0  42.86%
    Total      35      20         0  57.14%

    The order of crimping was taken to be the order in which the serials were first tested.

    """

  expect_watched("3/4", file, text)
}

test "a stretch goes by each first test's own crimp time" with scenarios {
  file = """
    serial,connector,cavity,tool,result,crimped_at
    H1,J1,1,T1,FAIL,2027-01-07 06:10
    H1,J1,2,T1,PASS,2027-01-07 06:11
    H2,J1,1,T1,PASS,2027-01-07 06:30
    H2,J1,2,T1,PASS,2027-01-07 06:12
    H3,J1,1,T1,FAIL,2027-01-07 06:20
    H3,J1,2,T1,PASS,2027-01-07 06:21
    H1,J1,1,T1,PASS,2027-01-07 07:00

    """

  text = """
    Crimp faults in day.csv: 7 rows read.

    No tool is flagged.

    1 cavity to watch, for at least 2 failures in 2 first tests:
    - T1: J1 cavity 1 failed 2 of 2, from H1 to H3, and 2 of 3 in all

    Only the latest result of a retest counts. The failing rows are in failing-rows.csv.

    Tool   Connector  Cavity  Failures
    T1     J1         1              1
    Total                            1

    1 failing row isn't counted, as a later row has the same serial and cavity.

    First tests, before any repair. The failing ones are in first-test-failures.csv.

    Tool   Tested  Failed  Repaired    Rate
    T1          6       2         1  33.33%
    Total       6       2         1  33.33%

    The order of crimping comes from the file's crimp times.

    """

  expect_watched("2/2", file, text)
}

test "first tests and latest results are counted apart" with scenarios {
  file = """
    serial,connector,cavity,tool,result
    H1,J1,3,T7,PASS
    H2,J1,3,T7,FAIL
    H3,J1,3,T7,OPEN
    H4,J1,3,T8,FAIL
    H1,J1,3,T7,FAIL
    H2,J1,3,T7,PASS
    H2,J1,3,T7,FAIL
    H3,J1,3,T7,PASS
    H4,J1,3,HAND,PASS

    """

  text = """
    Crimp faults in day.csv: 8 rows read.

    No tool is flagged.

    No cavity to watch.

    Only the latest result of a retest counts. The failing rows are in failing-rows.csv.

    Tool   Connector  Cavity  Failures
    T7     J1         3              2
    Total                            2

    2 failing rows aren't counted, as a later row has the same serial and cavity.

    First tests, before any repair. The failing ones are in first-test-failures.csv.

    Tool   Tested  Failed  Repaired     Rate
    T8          1       1         1  100.00%
    T7          3       1         0   33.33%
    Total       4       2         1   50.00%

    The order of crimping was taken to be the order in which the serials were first tested.

    1 row couldn't be read, and may change the findings above. See unreadable-rows.csv.
    - Line 4, as the result isn't PASS or FAIL: H3,J1,3,T7,OPEN

    """

  expect_watched("2/5", file, text)
}

test "tools go by their rate, whose halves are rounded up" with scenarios {
  var file = """
    serial,connector,cavity,tool,result
    H1,J1,1,T2,FAIL
    H1,J1,2,T9,PASS
    H1,J1,3,T10,PASS
    H1,J1,4,T3,FAIL
    H2,J1,1,T2,PASS
    H2,J1,2,T9,PASS
    H2,J1,3,T10,PASS
    H2,J1,4,T3,PASS
    H3,J1,1,T2,PASS
    H3,J1,2,T9,PASS
    H3,J1,4,T3,FAIL

    """
  for number in 4..=32 { file.add("H{number},J1,1,T2,PASS\n") }

  text = """
    Crimp faults in day.csv: 40 rows read.

    No tool is flagged.

    1 cavity to watch, for at least 2 failures in 10 first tests:
    - T3: J1 cavity 4 failed 2 of 3, from H1 to H3, and 2 of 3 in all

    Only the latest result of a retest counts. The failing rows are in failing-rows.csv.

    Tool   Connector  Cavity  Failures
    T3     J1         4              2
    T2     J1         1              1
    Total                            3

    First tests, before any repair. The failing ones are in first-test-failures.csv.

    Tool   Tested  Failed  Repaired    Rate
    T3          3       2         0  66.67%
    T2         32       1         0   3.13%
    T10         2       0         0   0.00%
    T9          3       0         0   0.00%
    Total      40       3         0   7.50%

    The order of crimping was taken to be the order in which the serials were first tested.

    """

  expect_watched("2/10", file, text)
}

test "with no readable row, --watch leaves the text as it is" with scenarios {
  file = """
    serial,connector,cavity,tool,result
    H1,J1,3,T7,OPEN

    """

  text = """
    Crimp faults in day.csv: 0 rows read.

    No tool is flagged.

    No failures were counted.

    The order of crimping was taken to be the order in which the serials were first tested.

    1 row couldn't be read, and may change the findings above. See unreadable-rows.csv.
    - Line 2, as the result isn't PASS or FAIL: H1,J1,3,T7,OPEN

    """

  expect_watched("3/10", file, text)
}

const three_tools = """
  serial,connector,cavity,tool,result
  H1,J1,3,T7,FAIL
  H1,J2,1,T9,FAIL
  H1,J2,2,T4,PASS
  H2,J1,3,T7,FAIL
  H2,J2,1,T9,FAIL
  H2,J2,2,T4,PASS
  H3,J1,3,T7,FAIL
  H3,J2,1,T9,FAIL
  H3,J2,2,T4,PASS
  H4,J1,3,T7,PASS
  H4,J2,1,T9,FAIL
  H4,J2,2,T4,PASS

  """

test "--tool leaves out the other tools" with scenarios {
  text = """
    Crimp faults in day.csv for T7: 4 rows read.

    1 tool is flagged, for a cavity that failed on three consecutive serials:
    - T7: J1 cavity 3 failed on H1, H2 and H3

    Only the latest result of a retest counts. The failing rows are in failing-rows.csv.

    Tool   Connector  Cavity  Failures
    T7     J1         3              3
    Total                            3

    The order of crimping was taken to be the order in which the serials were first tested.

    """

  expect_dry_run("--tool T7", three_tools, text)
}

test "a tool with no failures still gets its report" with scenarios {
  text = """
    Crimp faults in day.csv for T4: 4 rows read.

    No tool is flagged.

    No failures were counted.

    The order of crimping was taken to be the order in which the serials were first tested.

    """

  expect_dry_run("--tool T4", three_tools, text)
}

test "T1 isn't T10, and its crimp times still give its order" with scenarios {
  file = """
    serial,connector,cavity,tool,result,crimped_at
    H1,J1,9,T1,FAIL,2027-01-07 06:00:00
    H1,J1,10,T1,FAIL,2027-01-07 06:00:05
    H1,J2,1,T10,FAIL,2027-01-07 06:01:00
    H4,J1,9,T1,PASS,2027-01-07 06:30:00
    H4,J1,10,T1,FAIL,2027-01-07 06:30:05
    H4,J2,1,T10,FAIL,2027-01-07 06:31:00
    H2,J1,9,T1,FAIL,2027-01-07 06:10:00
    H2,J1,10,T1,PASS,2027-01-07 06:10:05
    H2,J2,1,T10,FAIL,2027-01-07 06:11:00
    H3,J1,9, T1 ,FAIL,2027-01-07 06:20:00
    H3,J1,10,T1,PASS,2027-01-07 06:20:05
    H3,J2,1,T10,PASS,2027-01-07 06:21:00

    """

  text = """
    Crimp faults in day.csv for T1: 8 rows read.

    1 tool is flagged, for a cavity that failed on three consecutive serials:
    - T1: J1 cavity 9 failed on H1, H2 and H3

    Only the latest result of a retest counts. The failing rows are in failing-rows.csv.

    Tool   Connector  Cavity  Failures
    T1     J1         9              3
    T1     J1         10             2
    Total                            5

    The order of crimping comes from the file's crimp times.

    """

  expect_dry_run("--tool T1", file, text)
}

test "--tool narrows what --watch adds" with scenarios {
  file = """
    serial,connector,cavity,tool,result
    H1,J1,3,T7,FAIL
    H1,J2,1,T9,FAIL
    H2,J1,3,T7,FAIL
    H2,J2,1,T9,PASS
    H3,J1,3,T7,FAIL
    H3,J2,1,T9,FAIL
    H1,J2,1,T9,PASS

    """

  text = """
    Crimp faults in day.csv for T9: 4 rows read.

    No tool is flagged.

    1 cavity to watch, for at least 2 failures in 3 first tests:
    - T9: J2 cavity 1 failed 2 of 3, from H1 to H3, and 2 of 3 in all

    Only the latest result of a retest counts. The failing rows are in failing-rows.csv.

    Tool   Connector  Cavity  Failures
    T9     J2         1              1
    Total                            1

    1 failing row isn't counted, as a later row has the same serial and cavity.

    First tests, before any repair. The failing ones are in first-test-failures.csv.

    Tool   Tested  Failed  Repaired    Rate
    T9          3       2         1  66.67%
    Total       3       2         1  66.67%

    The order of crimping was taken to be the order in which the serials were first tested.

    """

  expect_dry_run("--tool T9 --watch 2/3", file, text)
}

test "the lead gets the mail about one tool, even if it has no failures" with scenarios {
  (tool, counts) = each(("T7", "1 tool flagged, 3 failures"), ("T4", "0 tools flagged, 0 failures"))
  on_machine(() => {
    write_file("logs/day.csv", three_tools)
    since = checkpoint()
    expect run_command("{send} --tool {tool}").exit_code == 0
    mails = since.outgoing_calls("MAIL")
    expect mails.size == 1 and not mails[0].contains("T9")
    expect mails[0].header("subject") == "Crimp faults in day.csv for {tool}: {counts}"
  })
}

test "a name that no readable row has is refused, and nothing is printed or sent" with scenarios {
  (file, name) = each<(Text, Text)>(
    (three_tools, "t7"),
    (three_tools, "T"),
    (three_tools, "T70"),
    (three_tools, "T7 "),
    (three_tools, ""),
    (three_tools, "H1"),
    ("{three_tools}H5,J1,3,T8,OPEN\n", "T8"),
    ("serial,connector,cavity,tool,result\n", "T7"),
  )

  on_machine(() => {
    write_file("logs/day.csv", file)
    since = checkpoint()
    for options in ["", "--dry-run", "--edit", "--watch 2/3"] {
      expect run_command("{send} {options} --tool '{name}'")
        == failure(2, "--tool: no readable row of logs/day.csv names \"{name}\"")
    }

    expect since.outgoing_calls("MAIL").is_empty()
  })
}

test "--tool takes just one name" with scenarios {
  on_machine(() => {
    write_file("logs/day.csv", three_tools)
    since = checkpoint()
    for value in ["T7 --tool T9 --dry-run", "T7 --tool T9", "T7 --tool T7", "", "--dry-run"] {
      ended = run_command("{send} --tool {value}")
      expect ended.exit_code == 2 and ended.stdout == "" and ended.stderr.contains("--tool")
    }

    expect since.outgoing_calls("MAIL").is_empty()
  })
}

test "another cavity's batch doesn't hide a flag" with scenarios {
  file = """
    serial,connector,cavity,tool,result,crimped_at
    H1,J1,3,T7,FAIL,2027-01-07 06:00
    H1,J1,4,T7,PASS,2027-01-07 05:00
    H2,J1,3,T7,FAIL,2027-01-07 06:01
    H2,J1,4,T7,PASS,2027-01-07 05:02
    H3,J1,3,T7,FAIL,2027-01-07 06:02
    H3,J1,4,T7,PASS,2027-01-07 05:03
    H4,J1,3,T7,PASS,2027-01-07 06:03
    H4,J1,4,T7,PASS,2027-01-07 05:01

    """

  text = """
    Crimp faults in day.csv: 8 rows read.

    1 tool is flagged, for a cavity that failed on three consecutive serials:
    - T7: J1 cavity 3 failed on H1, H2 and H3

    Only the latest result of a retest counts. The failing rows are in failing-rows.csv.

    Tool   Connector  Cavity  Failures
    T7     J1         3              3
    Total                            3

    The order of crimping comes from the file's crimp times.

    """

  expect_dry_run("", file, text)
}

test "another cavity's batch doesn't flag a good tool" with scenarios {
  file = """
    serial,connector,cavity,tool,result,crimped_at
    H1,J1,3,T7,FAIL,2027-01-07 06:00
    H1,J1,4,T7,PASS,2027-01-07 05:00
    H2,J1,3,T7,PASS,2027-01-07 06:01
    H2,J1,4,T7,PASS,2027-01-07 05:03
    H3,J1,3,T7,FAIL,2027-01-07 06:02
    H3,J1,4,T7,PASS,2027-01-07 05:01
    H4,J1,3,T7,PASS,2027-01-07 06:03
    H4,J1,4,T7,PASS,2027-01-07 05:04
    H5,J1,3,T7,FAIL,2027-01-07 06:04
    H5,J1,4,T7,PASS,2027-01-07 05:02

    """

  text = """
    Crimp faults in day.csv: 10 rows read.

    No tool is flagged.

    Only the latest result of a retest counts. The failing rows are in failing-rows.csv.

    Tool   Connector  Cavity  Failures
    T7     J1         3              3
    Total                            3

    The order of crimping comes from the file's crimp times.

    """

  expect_dry_run("", file, text)
}

test "serials that only look like retests don't pass for a clean day" with scenarios {
  file = """
    serial,connector,cavity,tool,result
    2.70107E+11,J1,3,T7,FAIL
    2.70107E+11,J1,3,T7,FAIL
    2.70107E+11,J1,3,T7,FAIL
    2.70107E+11,J1,3,T7,PASS

    """

  text = """
    Crimp faults in day.csv: 4 rows read.

    No tool is flagged.

    No failures were counted.

    3 failing rows aren't counted, as a later row has the same serial and cavity.

    The order of crimping was taken to be the order in which the serials were first tested.

    """

  expect_dry_run("", file, text)
}

test "failures that another tool recrimped don't pass for a clean day" with scenarios {
  file = """
    serial,connector,cavity,tool,result
    H1,J1,3,T7,FAIL
    H2,J1,3,T7,FAIL
    H3,J1,3,T7,FAIL
    H3,J2,1,T9,FAIL
    H1,J1,3,HAND,FAIL
    H2,J1,3,HAND,FAIL
    H3,J1,3,HAND,FAIL
    H3,J2,1,T7,PASS

    """

  text = """
    Crimp faults in day.csv for T7: 4 rows read.

    No tool is flagged.

    No failures were counted.

    3 failing rows aren't counted, as a later row has the same serial and cavity.

    The order of crimping was taken to be the order in which the serials were first tested.

    """

  expect_dry_run("--tool T7", file, text)
}

test "a retest keeps its serial's place, and its earlier failure isn't counted" with scenarios {
  file = """
    serial,connector,cavity,tool,result,crimped_at
    H1,J1,3,T7,FAIL,2027-01-07 06:00
    H1,J1,4,T7,PASS,2027-01-07 05:00
    H1,J2,1,T8,FAIL,2027-01-07 06:00
    H1,J2,2,T8,PASS,2027-01-07 05:00
    H2,J1,3,T7,FAIL,2027-01-07 06:02
    H2,J1,4,T7,PASS,2027-01-07 05:02
    H2,J2,1,T8,FAIL,2027-01-07 06:02
    H2,J2,2,T8,PASS,2027-01-07 05:02
    H3,J1,3,T7,FAIL,2027-01-07 06:04
    H3,J1,4,T7,PASS,2027-01-07 05:04
    H3,J2,1,T8,FAIL,2027-01-07 06:04
    H3,J2,2,T8,PASS,2027-01-07 05:04
    H9,K1,1,T7,PASS,2027-01-07 06:03
    H9,K1,2,T8,PASS,2027-01-07 05:03
    H4,J2,1,T8,PASS,2027-01-07 06:06
    H2,J2,1,T8,FAIL,2027-01-07 09:00

    """

  text = """
    Crimp faults in day.csv: 16 rows read.

    1 tool is flagged, for a cavity that failed on three consecutive serials:
    - T8: J2 cavity 1 failed on H1, H2 and H3

    Only the latest result of a retest counts. The failing rows are in failing-rows.csv.

    Tool   Connector  Cavity  Failures
    T7     J1         3              3
    T8     J2         1              3
    Total                            6

    1 failing row isn't counted, as a later row has the same serial and cavity.

    The order of crimping comes from the file's crimp times.

    """

  expect_dry_run("", file, text)
}

test "a column named Crimped At gives the order" with scenarios {
  file = """
    serial,connector,cavity,tool,result,Crimped At
    H1,J1,3,T7,FAIL,2027-01-07 06:00
    H4,J1,3,T7,PASS,2027-01-07 06:30
    H2,J1,3,T7,FAIL,2027-01-07 06:10
    H3,J1,3,T7,FAIL,2027-01-07 06:20

    """

  text = """
    Crimp faults in day.csv: 4 rows read.

    1 tool is flagged, for a cavity that failed on three consecutive serials:
    - T7: J1 cavity 3 failed on H1, H2 and H3

    Only the latest result of a retest counts. The failing rows are in failing-rows.csv.

    Tool   Connector  Cavity  Failures
    T7     J1         3              3
    Total                            3

    The order of crimping comes from the file's crimp times.

    """

  expect_dry_run("", file, text)
}

test "two columns of crimp times are refused, however they're spelled" with scenarios {
  file = """
    serial,connector,cavity,tool,result,crimped-at,CrimpedAt
    H1,J1,3,T7,FAIL,2027-01-07 06:00,2027-01-07 06:05

    """

  on_machine(() => {
    write_file("day.csv", file)
    expect run_command("day.csv --dry-run")
      == failure(2, "day.csv, line 1: there's more than one crimped_at column")
  })
}

test "a file that's cut inside a last column of notes gets a warning" with scenarios {
  file = """
    serial,connector,cavity,tool,result,note
    H1,J1,3,T7,FAIL,pull 44 N
    H2,J1,3,T7,FAIL,pull 4
    """

  text = """
    Crimp faults in day.csv: 2 rows read.

    No tool is flagged.

    Only the latest result of a retest counts. The failing rows are in failing-rows.csv.

    Tool   Connector  Cavity  Failures
    T7     J1         3              2
    Total                            2

    The order of crimping was taken to be the order in which the serials were first tested.

    Line 3 has no line ending, so it may have been cut off, and may change the findings above.

    """

  expect_dry_run("", file, text)
}
