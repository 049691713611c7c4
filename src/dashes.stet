// Finds the dashes of a dialogue. An invisible direction mark that's straight before a dash counts
// as a part of it.

import unicode
import ./rules

// Whether a dash starts at `at`, with or without direction marks before it.
pub fn starts_at(text: Str, at: Size) -> Bool {
  claim result == rules.is_dash_at(text.bytes, at)

  var next = at
  while text.bytes.decode_char(next) is some((char, size)) {
    // Stepping over a mark doesn't change the answer.
    invariant rules.is_dash_at(text.bytes, next) == rules.is_dash_at(text.bytes, at)
    decreases text.size - next

    if not is_direction_mark(char) { return is_dash(char) }
    next += size
  }

  false
}

fn is_dash(char: Char) -> Bool { unicode.category(char) is :dash_punctuation }

fn is_direction_mark(char: Char) -> Bool { char is '\u{200e}' | '\u{200f}' }
