// These tests run the real main on a simulated machine.
import server/scenarios { CommandResult, run_command, write_file }

const day = """
  serial,connector,cavity,tool,result
  S1,J1,3,T1,FAIL
  S2,J1,3,T1,FAIL
  S3,J1,3,T1,FAIL
  S3,J1,4,T1,FA
  """

fn draft() -> Text { Report.new("day.csv", results.read(day)).draft() }

fn with_tool(scene: fn()) {
  scenarios.run(main, autostart: false, files: [("day.csv", day)], scene)
}

fn failure(exit_code: Int, message: Str) -> CommandResult {
  CommandResult { exit_code, stderr: "crimp-mailer: {message}\n" }
}

test "the day's report is printed" with scenarios {
  with_tool(() => {
    expect run_command("day.csv") == CommandResult { stdout: draft() }
  })
}

test "a file that can't be used is refused" with scenarios {
  with_tool(() => {
    write_file("other.csv", "serial,result\nS1,FAIL\n")
    expect run_command("other.csv") == failure(2, "other.csv, line 1: there's no connector column")
    expect run_command("x.csv") == failure(2, "\"x.csv\": no such file or folder")
  })
}
