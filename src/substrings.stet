// Lemmas for the claims that one text contains another.

pub proof fn still_contains(before: [u8], text: [u8], after: [u8], part: [u8]) {
  require text.contains(part)
  claim (before + text + after).contains(part)

  prove every at in 0..text.size + 1 {
    if appears_at(text, part, at) { appears_at(before + text + after, part, before.size + at) }
  }
}

pub proof fn contains_middle(before: [u8], part: [u8], after: [u8]) {
  claim (before + part + after).contains(part)

  prove appears_at(before + part + after, part, before.size)
}

pub proof fn contains_inner(text: [u8], part: [u8], inner: [u8]) {
  require text.contains(part), part.contains(inner)
  claim text.contains(inner)

  prove every at in 0..text.size + 1, offset in 0..part.size + 1 {
    if appears_at(text, part, at) and appears_at(part, inner, offset) {
      appears_at(text, inner, at + offset)
    }
  }
}

pub proof fn join_contains(parts: [[u8]], separator: [u8], at: Int) {
  require 0 <= at < parts.size
  claim parts.join(separator).contains(parts[at])
  decreases parts.size

  earlier = parts[..parts.size - 1]
  if parts.size == 1 {
    contains_middle([], parts[0], [])
  } else if at == earlier.size {
    contains_middle(earlier.join(separator) + separator, parts[at], [])
  } else {
    join_contains(earlier, separator, at)
    still_contains([], earlier.join(separator), separator + parts[earlier.size], parts[at])
  }
}

// Trimming a text can't cut into a trimmed part of it.
pub proof fn trimmed_contains(text: [u8], part: [u8]) {
  require text.contains(part)
  claim text.trim().contains(part.trim())

  prove appears_at(part, part.trim(), spaces_from(part, 0))

  contains_inner(text, part, part.trim())
  if part.trim().size == 0 {
    prove appears_at(text.trim(), part.trim(), 0)
  } else {
    prove every at in 0..text.size + 1 {
      if appears_at(text, part.trim(), at) {
        appears_at(text.trim(), part.trim(), at - spaces_from(text, 0))
      }
    } by {
      prove text[at] == part.trim()[0]
      prove text[at + part.trim().size - 1] == part.trim()[part.trim().size - 1]
    }
  }
}
