// Lets the engineer add notes anywhere in the draft, but not change what it reports.

const instructions = """
  # Add notes on lines of their own, and leave the report's lines as they are.
  # To cancel, quit without saving. These two lines aren't sent.
  """

pub type Verdict = has_notes | no_notes | lost_line(Text)

pub fn with_instructions(draft: Str) -> Text { "{instructions}\n\n{draft}" }

// Only our own lines are removed, since a note may well start with "#3 die".
pub fn without_instructions(edited: Str) -> Text {
  kept = edited.lines().filter(line => not instructions.lines().has(line.trim_end()))
  "{kept.join("\n").trim()}\n"
}

pub fn check(draft: Str, edited: Str) -> Verdict {
  compare(significant_lines(draft), significant_lines(edited))
}

// Editors change blank lines, line endings and trailing spaces without being asked.
fn significant_lines(text: Str) -> List<Str> {
  text.lines().map(line => line.trim()).filter(line => not line.is_empty())
}

// The draft's lines all have to be there, in order.
fn compare(draft: [Str], edited: [Str]) -> Verdict {
  var found = 0
  for line in edited {
    if found < draft.size and line == draft[found] { found += 1 }
  }

  if found < draft.size { return :lost_line(draft[found]) }
  if edited.size > draft.size { :has_notes } else { :no_notes }
}
