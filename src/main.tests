// These tests run the real main on a simulated machine.
import server/scenarios { CommandResult, checkpoint, mail_relay_address, run_command, write_file }

const day = """
  serial,connector,cavity,tool,result
  S1,J1,3,T1,FAIL
  S2,J1,3,T1,FAIL
  S3,J1,3,T1,FAIL
  S3,J1,4,T1,FA
  """

pub const send = "logs/day.csv --to lead@plant.example --from qe@plant.example"

// The text of the mail about `day`.
pub fn draft() -> Text { Report.new("day.csv", results.read(day)).draft() }

// The machine has a relay, and `day` in logs/day.csv.
pub fn on_machine(scene: fn()) {
  scenarios.run(
    main,
    autostart: false,
    settings: ["SMTP={mail_relay_address("smtp")}"],
    files: [("logs/day.csv", day)],
    scene,
  )
}

pub fn failure(exit_code: Int, text: Str, stdout: Str = "") -> CommandResult {
  CommandResult { exit_code, stdout, stderr: "crimp-mailer: {text}\n" }
}

test "a file that can't be used is refused" with scenarios {
  on_machine(() => {
    write_file("other.csv", "serial,result\nS1,FAIL\n")
    expect run_command("other.csv") == failure(2, "other.csv, line 1: there's no connector column")
    expect run_command("x.csv") == failure(2, "\"x.csv\": no such file or folder")
  })
}

fn expect_dry_run(options: Str, file: Str, text: Str) {
  on_machine(() => {
    write_file("day.csv", file)
    expect run_command("day.csv --dry-run {options}") == CommandResult { stdout: text }
  })
}

// Expects a dry run on `file` to print just this mail. Each line of `marked` that isn't blank has a
// margin of two characters, where a > marks the lines that the test is about. The others have to
// match too.
pub fn expect_mail(options: Str, file: Str, marked: Str) {
  lines = marked.split('\n').map(line => line.strip_prefix("> ") else line.trim_prefix("  "))
  expect_dry_run(options, file, lines.join("\n"))
}

test "another cavity's batch doesn't hide a flag" with scenarios {
  file = """
    serial,connector,cavity,tool,result,crimped_at
    H1,J1,3,T7,FAIL,2027-01-07 06:00
    H1,J1,4,T7,PASS,2027-01-07 05:00
    H2,J1,3,T7,FAIL,2027-01-07 06:01
    H2,J1,4,T7,PASS,2027-01-07 05:02
    H3,J1,3,T7,FAIL,2027-01-07 06:02
    H3,J1,4,T7,PASS,2027-01-07 05:03
    H4,J1,3,T7,PASS,2027-01-07 06:03
    H4,J1,4,T7,PASS,2027-01-07 05:01

    """

  text = """
    Crimp faults in day.csv: 8 rows read.

    1 tool is flagged, for a cavity that failed on three consecutive serials:
    - T7: J1 cavity 3 failed on H1, H2 and H3

    Only the latest result of a retest counts. The failing rows are in failing-rows.csv.

    Tool   Connector  Cavity  Failures
    T7     J1         3              3
    Total                            3

    The order of crimping comes from the file's crimp times.

    """

  expect_dry_run("", file, text)
}

test "another cavity's batch doesn't flag a good tool" with scenarios {
  file = """
    serial,connector,cavity,tool,result,crimped_at
    H1,J1,3,T7,FAIL,2027-01-07 06:00
    H1,J1,4,T7,PASS,2027-01-07 05:00
    H2,J1,3,T7,PASS,2027-01-07 06:01
    H2,J1,4,T7,PASS,2027-01-07 05:03
    H3,J1,3,T7,FAIL,2027-01-07 06:02
    H3,J1,4,T7,PASS,2027-01-07 05:01
    H4,J1,3,T7,PASS,2027-01-07 06:03
    H4,J1,4,T7,PASS,2027-01-07 05:04
    H5,J1,3,T7,FAIL,2027-01-07 06:04
    H5,J1,4,T7,PASS,2027-01-07 05:02

    """

  text = """
    Crimp faults in day.csv: 10 rows read.

    No tool is flagged.

    Only the latest result of a retest counts. The failing rows are in failing-rows.csv.

    Tool   Connector  Cavity  Failures
    T7     J1         3              3
    Total                            3

    The order of crimping comes from the file's crimp times.

    """

  expect_dry_run("", file, text)
}

test "serials that only look like retests don't pass for a clean day" with scenarios {
  file = """
    serial,connector,cavity,tool,result
    2.70107E+11,J1,3,T7,FAIL
    2.70107E+11,J1,3,T7,FAIL
    2.70107E+11,J1,3,T7,FAIL
    2.70107E+11,J1,3,T7,PASS

    """

  text = """
    Crimp faults in day.csv: 4 rows read.

    No tool is flagged.

    No failures were counted.

    3 failing rows aren't counted, as a later row has the same serial and cavity.

    The order of crimping was taken to be the order in which the serials were first tested.

    """

  expect_dry_run("", file, text)
}

test "failures that another tool recrimped don't pass for a clean day" with scenarios {
  file = """
    serial,connector,cavity,tool,result
    H1,J1,3,T7,FAIL
    H2,J1,3,T7,FAIL
    H3,J1,3,T7,FAIL
    H3,J2,1,T9,FAIL
    H1,J1,3,HAND,FAIL
    H2,J1,3,HAND,FAIL
    H3,J1,3,HAND,FAIL
    H3,J2,1,T7,PASS

    """

  text = """
    Crimp faults in day.csv for T7: 4 rows read.

    No tool is flagged.

    No failures were counted.

    3 failing rows aren't counted, as a later row has the same serial and cavity.

    The order of crimping was taken to be the order in which the serials were first tested.

    """

  expect_dry_run("--tool T7", file, text)
}

test "a retest keeps its serial's place, and its earlier failure isn't counted" with scenarios {
  file = """
    serial,connector,cavity,tool,result,crimped_at
    H1,J1,3,T7,FAIL,2027-01-07 06:00
    H1,J1,4,T7,PASS,2027-01-07 05:00
    H1,J2,1,T8,FAIL,2027-01-07 06:00
    H1,J2,2,T8,PASS,2027-01-07 05:00
    H2,J1,3,T7,FAIL,2027-01-07 06:02
    H2,J1,4,T7,PASS,2027-01-07 05:02
    H2,J2,1,T8,FAIL,2027-01-07 06:02
    H2,J2,2,T8,PASS,2027-01-07 05:02
    H3,J1,3,T7,FAIL,2027-01-07 06:04
    H3,J1,4,T7,PASS,2027-01-07 05:04
    H3,J2,1,T8,FAIL,2027-01-07 06:04
    H3,J2,2,T8,PASS,2027-01-07 05:04
    H9,K1,1,T7,PASS,2027-01-07 06:03
    H9,K1,2,T8,PASS,2027-01-07 05:03
    H4,J2,1,T8,PASS,2027-01-07 06:06
    H2,J2,1,T8,FAIL,2027-01-07 09:00

    """

  text = """
    Crimp faults in day.csv: 16 rows read.

    1 tool is flagged, for a cavity that failed on three consecutive serials:
    - T8: J2 cavity 1 failed on H1, H2 and H3

    Only the latest result of a retest counts. The failing rows are in failing-rows.csv.

    Tool   Connector  Cavity  Failures
    T7     J1         3              3
    T8     J2         1              3
    Total                            6

    1 failing row isn't counted, as a later row has the same serial and cavity.

    The order of crimping comes from the file's crimp times.

    """

  expect_dry_run("", file, text)
}

test "a column named Crimped At gives the order" with scenarios {
  file = """
    serial,connector,cavity,tool,result,Crimped At
    H1,J1,3,T7,FAIL,2027-01-07 06:00
    H4,J1,3,T7,PASS,2027-01-07 06:30
    H2,J1,3,T7,FAIL,2027-01-07 06:10
    H3,J1,3,T7,FAIL,2027-01-07 06:20

    """

  text = """
    Crimp faults in day.csv: 4 rows read.

    1 tool is flagged, for a cavity that failed on three consecutive serials:
    - T7: J1 cavity 3 failed on H1, H2 and H3

    Only the latest result of a retest counts. The failing rows are in failing-rows.csv.

    Tool   Connector  Cavity  Failures
    T7     J1         3              3
    Total                            3

    The order of crimping comes from the file's crimp times.

    """

  expect_dry_run("", file, text)
}

test "two columns of crimp times are refused, however they're spelled" with scenarios {
  file = """
    serial,connector,cavity,tool,result,crimped-at,CrimpedAt
    H1,J1,3,T7,FAIL,2027-01-07 06:00,2027-01-07 06:05

    """

  on_machine(() => {
    write_file("day.csv", file)
    expect run_command("day.csv --dry-run")
      == failure(2, "day.csv, line 1: there's more than one crimped_at column")
  })
}

test "a file that's cut inside a last column of notes gets a warning" with scenarios {
  file = """
    serial,connector,cavity,tool,result,note
    H1,J1,3,T7,FAIL,pull 44 N
    H2,J1,3,T7,FAIL,pull 4
    """

  text = """
    Crimp faults in day.csv: 2 rows read.

    No tool is flagged.

    Only the latest result of a retest counts. The failing rows are in failing-rows.csv.

    Tool   Connector  Cavity  Failures
    T7     J1         3              2
    Total                            2

    The order of crimping was taken to be the order in which the serials were first tested.

    Line 3 has no line ending, so it may have been cut off, and may change the findings above.

    """

  expect_dry_run("", file, text)
}
