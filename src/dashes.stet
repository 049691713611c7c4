// Finds the dashes of a dialogue. An invisible direction mark that's straight before a dash counts
// as a part of it.

import unicode
import ./chars { char_before }
import ./input
import ./rules

// Whether a dash starts at `at`, with or without direction marks before it.
pub fn starts_at(text: Str, at: Size) -> Bool {
  claim result == rules.is_dash_at(text.bytes, at)

  var next = at
  while text.bytes.decode_char(next) is some((char, size)) {
    // Stepping over a mark doesn't change the answer.
    invariant rules.is_dash_at(text.bytes, next) == rules.is_dash_at(text.bytes, at)
    decreases text.size - next

    if not is_direction_mark(char) { return is_dash(char) }
    next += size
  }

  false
}

// Whether dashes end at `at` that cut a speaker off, as in จะ--. They don't if they stand alone,
// after a space or at the start.
pub fn is_cut_off(text: Str, at: Size) -> Bool {
  proved require 0 < at and text.is_boundary(at)
  claim result == rules.is_cut_off(text, at)

  if not is_dash(char_before(text, at)) { return false }

  var start = at
  while start > 0 {
    // Stepping back over a dash or its mark doesn't change the answer.
    invariant text.is_boundary(start)
      and rules.stands_alone(text, start) == rules.stands_alone(text, at)
    decreases start

    char = char_before(text, start)
    if not is_dash(char) and not is_direction_mark(char) { return not input.is_space(char) }
    start -= char.utf8_size()
  }

  false
}

pub fn is_dash(char: Char) -> Bool { unicode.category(char) is :dash_punctuation }

fn is_direction_mark(char: Char) -> Bool { char is '\u{200e}' | '\u{200f}' }
