// The relay, and what the exit code says about the mail.
import server/scenarios {
  CommandResult, PeerResponse, checkpoint, mail_relay_address, run_command, set_certificate_problem,
  set_peer,
}
import /src/main { draft, failure, on_machine, send }

const unconfirmed =
  "the relay didn't confirm the mail. Ask whether it came before you send it again"

test "the lead gets one mail" with scenarios {
  on_machine(() => {
    since = checkpoint()
    expect run_command(send)
      == CommandResult { stdout: draft(), stderr: "crimp-mailer: sent to lead@plant.example\n" }
    mails = since.outgoing_calls("MAIL lead@plant.example")
    expect mails.size == 1 and since.outgoing_calls("MAIL").size == 1
    expect mails[0].header("subject")
      == "Crimp faults in day.csv: 1 tool flagged, 3 failures, 1 unreadable row"
    expect draft().lines().all(line => mails[0].contains(line))
    expect mails[0].contains("- T1: J1 cavity 3 failed on S1, S2 and S3")
  })
}

test "a dry run prints the report, and sends nothing" with scenarios {
  on_machine(() => {
    since = checkpoint()
    expect run_command("{each(send, "logs/day.csv")} --dry-run")
      == CommandResult { stdout: draft() }
    expect since.outgoing_calls("MAIL").is_empty()
  })
}

test "the exit code tells the truth about the mail" with scenarios {
  (response, expected) = each<(PeerResponse, CommandResult)>(
    (
      :down,
      failure(1, "nothing was sent: couldn't connect to the relay: connection refused", draft()),
    ),
    (
      :status(550),
      failure(1, "nothing was sent: the relay answered 550 as the scene has it", draft()),
    ),
    (
      :status(451),
      failure(1, "nothing was sent: the relay answered 451 as the scene has it", draft()),
    ),
    (:drop, failure(3, unconfirmed, draft())),
    (:stall, failure(3, unconfirmed, draft())),
  )

  on_machine(() => {
    set_peer("smtp", response)
    expect run_command(send) == expected
  })
}

test "a relay with a bad certificate gets nothing" with scenarios {
  on_machine(() => {
    since = checkpoint()
    set_certificate_problem("smtp", :wrong_host)
    reason = "the peer's certificate doesn't have this host among its alternative names"
    expect run_command(send)
      == failure(1, "nothing was sent: couldn't connect to the relay: {reason}", draft())
    expect since.outgoing_calls("MAIL").is_empty()
  })
}

test "a login goes only to the relay that it names, and only over TLS" with scenarios {
  on_machine(() => {
    (host, _) = mail_relay_address("smtp").cut(':')
    expect run_command("SMTP_LOGIN=qe:secret@other.example {send}").exit_code == 2
    expect run_command("SMTP_LOGIN=qe:secret@{host} {send} --no-tls").exit_code == 2
    expect run_command("SMTP_LOGIN=qe:secret@{host} {send}").exit_code == 0
  })
}
