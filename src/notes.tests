import ./report { Report }
import ./samples { day_of }

const draft = "Flagged\n\nT1  3\nT2  1\n"

// This draft quotes an unreadable row that wasn't UTF-8.
const quoting = "Flagged\n- Line 2: S\u{fffd}\n"

expect without_instructions(with_instructions(draft)) == draft
expect without_instructions(with_instructions("#3 die is worn\r\n")) == "#3 die is worn\n"

test "a note can go anywhere, unless it has a U+FFFD" (place: u8, text: Text, bytes: List<u8>) {
  original = each(draft, quoting)
  note = each<Text>(text, bytes.utf8_lossy())
  var lines = original.lines().map(line => copy line)
  lines.insert(Int(place) % (lines.size + 1), "Note: {note}")
  expect check(original, lines.join("\n"))
    == if note.contains("\u{fffd}") { [:damaged_note] } else { [] }
}

test "notes are kept as they were written, even ones that look like ours" {
  notes = "# Add notes\n  - Die 3 is worn\n\n{"é".repeat(2000)}\nT1  3\nT1  3\n"
  expect without_instructions(with_instructions(draft + notes)) == draft + notes
  expect without_instructions(notes + with_instructions(draft)) == "{notes}\n{draft}"
}

test "what an editor changes by itself isn't a note" {
  expect check(draft, each(draft, "Flagged \r\nT1  3\r\nT2  1", "\u{feff}{draft}\n\n"))
    == [:no_notes]
}

test "a line of the report can't be changed, removed or moved" {
  expect check(draft, "Flagged\nT1  30\nT2  1\nA note") == [:lost_line("T1  3")]
  expect check(draft, "Flagged\nT1  3\nA note") == [:lost_line("T2  1")]
  expect check(draft, "Flagged\nT2  1\nT1  3\nA note") == [:lost_line("T2  1")]
  expect check(draft, "") == [:lost_line("Flagged")]
}

// This has every kind of line: a flag, the table, quoted unreadable rows and a count of the rest.
fn full_draft() -> Text {
  failures: List<Str> = ["S1,J1,3,#1,FAIL", "S2,J1,3,#1,FAIL", "S3,J1,3,#1,FAIL"]
  Report.new("day.csv", day_of(failures + List.filled(21, "S4,J1"))).draft()
}

test "no kind of line in a real draft can be changed or removed" {
  full = full_draft()
  lines = full.lines().filter(line => not line.is_empty())
  at = each(0..lines.size)
  line = lines[at]
  replacement: Text = each("", "{line}0", "# {line}", copy line.first_bytes(line.size - 1))
  edited = "{lines[..at].join("\n")}\n{replacement}\n{lines[at + 1..].join("\n")}\nA note"
  expect check(full, edited) == [:lost_line(line)]
}

expect without_instructions(with_instructions(full_draft())) == full_draft()

// An editor opens with its cursor there.
test "a space typed before our instructions isn't a note, and doesn't get them sent" {
  expect without_instructions(" {with_instructions(draft)}") == draft
}

table Padding | text: Str {
  nothing     | ""
  spaces      | "  "
  tab         | "\t"
}

test "spaces around any line neither make a note nor hide one" (pads: [(Padding, Padding); 7]) {
  var edited = ""
  for at, line in with_instructions(draft).lines() {
    edited.add("{pads[at].0.text}{line}{pads[at].1.text}\r\n")
  }

  expect check(draft, without_instructions(edited)) == [:no_notes]
  expect significant_lines(without_instructions("{edited}#3 die"))
    == ["Flagged", "T1  3", "T2  1", "#3 die"]
}

test "the report's own U+FFFD isn't damage, but a copy of its line is a note" {
  expect check(quoting, "Flagged\r\n  - Line 2: S\u{fffd} \r\noff by ±12 µm") == []
  expect check(quoting, "{quoting}- Line 2: S\u{fffd}\n") == [:damaged_note]
}

test "a damaged note and a lost line are both reported" {
  expect check(quoting, "Flagged\n- Line 2: S?\n12 \u{fffd}m")
    == [:damaged_note, :lost_line("- Line 2: S\u{fffd}")]
}
