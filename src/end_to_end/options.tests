// Options and settings that are refused, with exit code 2.
import server/scenarios { checkpoint, run_command, write_file }
import /src/main { failure, on_machine, send }

test "a wrong address or relay is refused" with scenarios {
  on_machine(() => {
    expect run_command("logs/day.csv") == failure(2, "--to is needed, except with --dry-run")
    expect run_command("logs/day.csv --to a@plant.example --from 'b@plant.example,c@plant.example'")
      == failure(2, "--from has to be one email address")
    expect run_command("SMTP=log {send}") == failure(
      2,
      "SMTP has to be HOST:PORT, with both parts, and no spaces or line breaks around it",
    )
    expect run_command("SMTP=mail.plant.example:25 {send} --no-tls")
      == failure(2, "SMTP: without TLS, the relay has to be on this machine")
    expect run_command("SMTP= {send}") == failure(2, "SMTP: set it to the mail relay's HOST:PORT")
  })
}

test "--from alone isn't enough to send" with scenarios {
  on_machine(() => {
    write_file("day.csv", "serial,connector,cavity,tool,result\nH1,J1,3,T7,FAIL\n")
    expect run_command("day.csv --from qe@plant.example")
      == failure(2, "--to is needed, except with --dry-run")
  })
}

test "--edit sends nothing if there's no editor" with scenarios {
  on_machine(() => {
    expect run_command("{send} --edit")
      == failure(2, "--edit needs VISUAL or EDITOR to name an editor")
  })
}

test "any other value of --watch is refused, and nothing is sent" with scenarios {
  on_machine(() => {
    since = checkpoint()
    for value in [
      "4/3", "1/3", "0/0", "2/1000", "2/18446744073709551626", "3", "3/", "/10", "3/10/10", "+3/10",
      "3/+10", "-3/10", "3.0/10", "3/1_0", "'3 /10'", "'3/10 '", "٣/10", "K/N", "''", "",
      "3/10 --watch 3/10",
    ] {
      ended = run_command("{send} --watch {value}")
      expect ended.exit_code == 2 and ended.stdout == "" and ended.stderr.contains("--watch")
    }

    expect since.outgoing_calls("MAIL").is_empty()
  })
}

test "a dry run refuses a bad --watch too" with scenarios {
  on_machine(() => {
    write_file("day.csv", "serial,connector,cavity,tool,result\nH1,J1,3,T7,FAIL\n")
    expect run_command("day.csv --dry-run --watch 4/3")
      == failure(2, "--watch must be K/N, such as 3/10, with 2 <= K <= N <= 999 (see --help)")
  })
}
