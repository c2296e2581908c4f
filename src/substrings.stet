// Lemmas for the claims that one text contains another.

proof fn contains_inner(text: [u8], part: [u8], inner: [u8]) {
  require text.contains(part), part.contains(inner)
  claim text.contains(inner)
}

pub proof fn join_contains(parts: [[u8]], separator: [u8], at: Int) {
  require 0 <= at < parts.size
  claim parts.join(separator).contains(parts[at])
  decreases parts.size

  earlier = parts[..parts.size - 1]
  if at < earlier.size { join_contains(earlier, separator, at) }
}

// Trimming a text can't cut into a trimmed part of it.
pub proof fn trimmed_contains(text: [u8], part: [u8]) {
  require text.contains(part)
  claim text.trim().contains(part.trim())

  prove appears_at(part, part.trim(), spaces_from(part, 0))

  contains_inner(text, part, part.trim())
}
