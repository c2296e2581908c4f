// The example in README.md.
import server/scenarios { checkpoint, run_command, write_file }
import /src/main { on_machine }

const readme: [u8] = embed "../../README.md"
const example: [u8] = embed "../../example.csv"

fn is_shown(text: Str) -> Bool {
  block = text.lines().map(line => if line.is_empty() { "" } else { "    {line}" }).join("\n")
  readme.contains("\n\n{block}\n\n")
}

test "the README shows its example's file, mail and subject as they are" with scenarios {
  on_machine(() => {
    write_file("example.csv", example)
    expect is_shown(example.utf8_lossy())
    expect is_shown(run_command("example.csv --dry-run").stdout)

    since = checkpoint()
    expect run_command("example.csv --to lead@plant.example --from qe@plant.example").exit_code == 0
    expect is_shown(since.outgoing_calls("MAIL")[0].header("subject"))
  })
}
