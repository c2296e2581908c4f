// Helpers that run the real main on a simulated machine. The tests that use them are in
// end_to_end/, which has a file for each subject.
import server/scenarios { CommandResult, mail_relay_address, run_command, write_file }

const day = """
  serial,connector,cavity,tool,result
  S1,J1,3,T1,FAIL
  S2,J1,3,T1,FAIL
  S3,J1,3,T1,FAIL
  S3,J1,4,T1,FA
  """

pub const send = "logs/day.csv --to lead@plant.example --from qe@plant.example"

// The text of the mail about `day`.
pub fn draft() -> Text { Report.new("day.csv", results.read(day)).draft() }

// The machine has a relay, and `day` in logs/day.csv.
pub fn on_machine(scene: fn()) {
  scenarios.run(
    main,
    autostart: false,
    settings: ["SMTP={mail_relay_address("smtp")}"],
    files: [("logs/day.csv", day)],
    scene,
  )
}

pub fn failure(exit_code: Int, text: Str, stdout: Str = "") -> CommandResult {
  CommandResult { exit_code, stdout, stderr: "crimp-mailer: {text}\n" }
}

// Expects a dry run on `file` to print just this mail. Each line of `marked` that isn't blank has a
// margin of two characters, where a > marks the lines that the test is about. The others have to
// match too.
pub fn expect_mail(options: Str, file: Str, marked: Str) {
  lines = marked.split('\n').map(line => line.strip_prefix("> ") else line.trim_prefix("  "))
  on_machine(() => {
    write_file("day.csv", file)
    expect run_command("day.csv --dry-run {options}") == CommandResult { stdout: lines.join("\n") }
  })
}
