// Lets the engineer add notes anywhere in the draft, but not change what it reports.
//
// A function that takes two texts takes the earlier first: the draft, then the edited text, and
// then the mail's body.
import ./substrings

const instructions = """
  # Add notes on lines of their own, and leave the report's lines as they are.
  # To cancel, quit without saving. These two lines aren't sent.
  """

pub type Problem = damaged_note | lost_line(Text) | no_notes

pub fn Problem.message(self) -> Text {
  match self {
    :damaged_note => "save the draft as UTF-8, with no \u{fffd} in your notes"
    :lost_line(line) => "this line of the report was changed or removed: {line}"
    // This is also what happens when an editor returns before its window is closed.
    :no_notes => "no notes were added. To send it as it is, leave out --edit"
  }
}

pub fn with_instructions(draft: Str) -> Text { "{instructions}\n\n{draft}" }

// Only our own lines are removed, since a note may well start with "#3 die".
pub fn without_instructions(edited: Str) -> Text {
  claim keeps_notes(edited, result)

  kept = edited.lines().filter(line => not instructions.lines().has(line.trim()))
  prove every at in 0..kept.size { "{kept.join("\n").trim()}\n".contains(kept[at].trim()) } by {
    substrings.join_contains(bytes_of(kept), "\n", at)
    substrings.trimmed_contains(kept.join("\n"), kept[at])
  }

  "{kept.join("\n").trim()}\n"
}

// Returns every reason not to send the edited text. There can be two, since saving it in another
// encoding can change the report's lines as well as the notes.
pub fn check(draft: Str, edited: Str) -> List<Problem> {
  claim result.is_empty()
    == (keeps_lines(draft, edited)
      and filled_lines(edited).size > filled_lines(draft).size
      and are_undamaged(draft, edited))
  claim result.any(problem => problem is :lost_line(_)) == not keeps_lines(draft, edited)
  claim result.has(:damaged_note) == not are_undamaged(draft, edited)

  // No line of the report goes missing, whatever it holds.
  claim if not result.any(problem => problem is :lost_line(_)) {
    every line in draft.lines() {
      line.trim().is_empty() or edited.lines().any(kept => kept.trim() == line.trim())
    }
  }

  draft_lines = significant_lines(draft)
  edited_lines = significant_lines(edited)
  line_problem = compare(draft_lines, edited_lines)

  // A line of the draft that isn't blank is one of its filled lines, and so one of the edited
  // text's.
  prove if line_problem is not some(:lost_line(_)) {
    every line in draft.lines() {
      line.trim().is_empty() or filled_lines(edited).has(line.trim())
    }
  }

  var problems = List<Problem>()
  if has_damage(draft_lines, edited_lines) { problems.push(:damaged_note) }
  if line_problem is some(problem) { problems.push(problem) }
  problems
}

// A report can have a U+FFFD of its own, as in a quoted unreadable row.
fn has_damage(draft: [Str], edited: [Str]) -> Bool {
  claim result
    == any line in bytes_of(edited) { is_damaged_note(line, bytes_of(draft), bytes_of(edited)) }

  in_draft = damaged_lines(draft)
  in_edited = damaged_lines(edited)
  edited.any(line => (in_edited.get(line) else 0) > (in_draft.get(line) else 0))
}

// How many times each line with a U+FFFD appears.
fn damaged_lines(lines: [Str]) -> Map<Text, Int> {
  claim every line: Text {
    (result.get(line) else 0)
      == if line.contains("\u{fffd}") { copies(bytes_of(lines), line) } else { 0 }
  }

  var counts = Map<Text, Int>()
  for line in lines {
    if line.contains("\u{fffd}") { counts.increment(line) }
  }

  counts
}

// Editors change blank lines, line endings and trailing spaces without being asked.
fn significant_lines(text: Str) -> List<Str> {
  claim bytes_of(result) == filled_lines(text)

  text.lines().map(line => line.trim()).filter(line => not line.is_empty())
}

// The draft's lines all have to be there, in order, with at least one more.
fn compare(draft: [Str], edited: [Str]) -> Problem? {
  claim result is not some(:damaged_note)
  claim (result is some(:lost_line(_))) == not is_subsequence(bytes_of(draft), bytes_of(edited))
  claim (result is none)
    == (is_subsequence(bytes_of(draft), bytes_of(edited)) and edited.size > draft.size)

  var found = 0
  for at, line in edited {
    invariant is_subsequence(bytes_of(draft), bytes_of(edited))
      == is_subsequence(bytes_of(draft)[found..], bytes_of(edited)[at..])

    proof first_match_will_do(bytes_of(draft)[found..], bytes_of(edited)[at..])
    if found < draft.size and line == draft[found] { found += 1 }
  }

  if found < draft.size { return :lost_line(draft[found]) }
  if edited.size > draft.size { none } else { :no_notes }
}

// Every line that the editor saved is in the mail's text, apart from our instructions.
pub spec fn keeps_notes(edited: Str, body: [u8]) -> Bool {
  every line in edited.lines() {
    instructions.lines().has(line.trim()) or body.contains(line.trim())
  }
}

// Every line of the draft is in the edited text, in order.
pub spec fn keeps_lines(draft: Str, edited: Str) -> Bool {
  is_subsequence(filled_lines(draft), filled_lines(edited))
}

// Each line with a U+FFFD is one of the draft's own, and so no note has one. That's what we're
// given in place of any bytes that the editor saved and that aren't UTF-8.
pub spec fn are_undamaged(draft: Str, edited: Str) -> Bool {
  every line in filled_lines(edited) {
    not is_damaged_note(line, filled_lines(draft), filled_lines(edited))
  }
}

spec fn is_damaged_note(line: [u8], draft: [[u8]], edited: [[u8]]) -> Bool {
  line.contains("\u{fffd}") and copies(edited, line) > copies(draft, line)
}

spec fn copies(lines: [[u8]], line: [u8]) -> Int { lines.count(each => each == line) }

spec fn filled_lines(text: Str) -> [[u8]] {
  text.lines().map(line => line.trim()).filter(line => line.size > 0)
}

// Whether deleting some of `lines` leaves `wanted`.
spec fn is_subsequence(wanted: [[u8]], lines: [[u8]]) -> Bool {
  decreases lines.size
  claim if result {
    wanted.size <= lines.size and every line in wanted { lines.has(line) }
  }

  if wanted.is_empty() { return true }
  if lines.is_empty() { return false }
  is_subsequence(wanted, lines[1..])
    or (wanted[0] == lines[0] and is_subsequence(wanted[1..], lines[1..]))
}

// Taking the first line that matches never spoils a match for the rest.
proof fn first_match_will_do(wanted: [[u8]], lines: [[u8]]) {
  claim if wanted.size > 0 and lines.size > 0 and is_subsequence(wanted, lines) {
    is_subsequence(wanted[1..], lines[1..])
  }

  decreases lines.size

  if lines.size > 0 { first_match_will_do(wanted, lines[1..]) }
}

spec fn bytes_of(lines: [Str]) -> [[u8]] { lines.map(line => line.bytes) }
