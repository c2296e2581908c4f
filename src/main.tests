// These tests run the real main on a simulated machine.
import server/scenarios {
  CommandResult, PeerResponse, checkpoint, set_certificate_problem, mail_relay_address, run_command,
  set_peer, write_file,
}

const day = """
  serial,connector,cavity,tool,result
  S1,J1,3,T1,FAIL
  S2,J1,3,T1,FAIL
  S3,J1,3,T1,FAIL
  S3,J1,4,T1,FA
  """

const send = "logs/day.csv --to lead@plant.example --from qe@plant.example"

const unconfirmed =
  "the relay didn't confirm the mail. Ask whether it came before you send it again"

fn draft() -> Text { Report.new("day.csv", results.read(day)).draft() }

fn with_tool(scene: fn()) {
  scenarios.run(
    main,
    autostart: false,
    settings: ["SMTP={mail_relay_address("smtp")}"],
    files: [("logs/day.csv", day)],
    scene,
  )
}

fn failure(exit_code: Int, text: Str, stdout: Str = "") -> CommandResult {
  CommandResult { exit_code, stdout, stderr: "crimp-mailer: {text}\n" }
}

test "the lead gets one mail" with scenarios {
  with_tool(() => {
    since = checkpoint()
    expect run_command(send)
      == CommandResult { stdout: draft(), stderr: "crimp-mailer: sent to lead@plant.example\n" }
    mails = since.outgoing_calls("MAIL lead@plant.example")
    expect mails.size == 1 and since.outgoing_calls("MAIL").size == 1
    expect mails[0].header("subject")
      == "Crimp faults in day.csv: 1 tool flagged, 3 failures, 1 unreadable row"
    expect draft().lines().all(line => mails[0].contains(line))
    expect mails[0].contains("- T1: J1 cavity 3 failed on S1, S2 and S3")
  })
}

test "a dry run prints the report, and sends nothing" with scenarios {
  with_tool(() => {
    since = checkpoint()
    expect run_command("{each(send, "logs/day.csv")} --dry-run")
      == CommandResult { stdout: draft() }
    expect since.outgoing_calls("MAIL").is_empty()
  })
}

test "a file that can't be used is refused" with scenarios {
  with_tool(() => {
    write_file("other.csv", "serial,result\nS1,FAIL\n")
    expect run_command("other.csv") == failure(2, "other.csv, line 1: there's no connector column")
    expect run_command("x.csv") == failure(2, "\"x.csv\": no such file or folder")
  })
}

test "a wrong address or relay is refused" with scenarios {
  with_tool(() => {
    expect run_command("logs/day.csv") == failure(2, "--to is needed, except with --dry-run")
    expect run_command("logs/day.csv --to a@plant.example --from 'b@plant.example,c@plant.example'")
      == failure(2, "--from has to be one email address")
    expect run_command("SMTP=log {send}") == failure(
      2,
      "SMTP has to be HOST:PORT, with both parts, and no spaces or line breaks around it",
    )
    expect run_command("SMTP=mail.plant.example:25 {send} --no-tls")
      == failure(2, "SMTP: without TLS, the relay has to be on this machine")
    expect run_command("SMTP= {send}") == failure(2, "SMTP: set it to the mail relay's HOST:PORT")
  })
}

test "the exit code tells the truth about the mail" with scenarios {
  (response, expected) = each<(PeerResponse, CommandResult)>(
    (
      :down,
      failure(1, "nothing was sent: couldn't connect to the relay: connection refused", draft()),
    ),
    (
      :status(550),
      failure(1, "nothing was sent: the relay answered 550 as the scene has it", draft()),
    ),
    (
      :status(451),
      failure(1, "nothing was sent: the relay answered 451 as the scene has it", draft()),
    ),
    (:drop, failure(3, unconfirmed, draft())),
    (:stall, failure(3, unconfirmed, draft())),
  )

  with_tool(() => {
    set_peer("smtp", response)
    expect run_command(send) == expected
  })
}

test "a relay with a bad certificate gets nothing" with scenarios {
  with_tool(() => {
    since = checkpoint()
    set_certificate_problem("smtp", :wrong_host)
    reason = "the peer's certificate doesn't have this host among its alternative names"
    expect run_command(send)
      == failure(1, "nothing was sent: couldn't connect to the relay: {reason}", draft())
    expect since.outgoing_calls("MAIL").is_empty()
  })
}

test "a login goes only to the relay that it names, and only over TLS" with scenarios {
  with_tool(() => {
    (host, _) = mail_relay_address("smtp").cut(':')
    expect run_command("SMTP_LOGIN=qe:secret@other.example {send}").exit_code == 2
    expect run_command("SMTP_LOGIN=qe:secret@{host} {send} --no-tls").exit_code == 2
    expect run_command("SMTP_LOGIN=qe:secret@{host} {send}").exit_code == 0
  })
}

test "--edit sends nothing if there's no editor" with scenarios {
  with_tool(() => {
    expect run_command("{send} --edit")
      == failure(2, "--edit needs VISUAL or EDITOR to name an editor")
  })
}

test "--watch puts its count in the subject, and its list after the flags" with scenarios {
  (value, count, list) = each(
    ("3/10", "1 cavity", "1 cavity to watch, for at least 3 failures in 10 first tests:"),
    ("02/0002", "1 cavity", "1 cavity to watch, for at least 2 failures in 2 first tests:"),
    ("999/999", "0 cavities", "No cavity to watch."),
  )

  with_tool(() => {
    since = checkpoint()
    ended = run_command("{send} --watch {value}")
    expect ended.exit_code == 0 and ended.stdout.contains("S1, S2 and S3\n\n{list}\n")
    expect since.outgoing_calls("MAIL")[0].header("subject")
      == "Crimp faults in day.csv: 1 tool flagged, 3 failures, {count} to watch, 1 unreadable row"
  })
}

test "any other value of --watch is refused, and nothing is sent" with scenarios {
  with_tool(() => {
    since = checkpoint()
    for value in [
      "4/3", "1/3", "0/0", "2/1000", "2/18446744073709551626", "3", "3/", "/10", "3/10/10", "+3/10",
      "3/+10", "-3/10", "3.0/10", "3/1_0", "'3 /10'", "'3/10 '", "٣/10", "K/N", "''", "",
      "3/10 --watch 3/10",
    ] {
      ended = run_command("{send} --watch {value}")
      expect ended.exit_code == 2 and ended.stdout == "" and ended.stderr.contains("--watch")
    }

    expect since.outgoing_calls("MAIL").is_empty()
  })
}
