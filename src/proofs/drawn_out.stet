// Why a shout is never sent back to be checked, however long it is.

part of thaibreak

// The text is a known word, and two or more further copies of its last consonant. This spells out
// what the subtitler typed, and doesn't rely on what the other claims mean by drawing a word out.
spec fn is_shout(dictionary: Dictionary, text: Str, word_size: Int) -> Bool {
  3 <= word_size <= text.size - 6
    and dictionary.has(text.bytes[..word_size])
    and rules.can_meet(text, 0)
    and repeats_to_end(text, word_size - 3)
}

// A Thai consonant starts at `start`, and every character after it is the same.
spec fn repeats_to_end(text: Str, start: Int) -> Bool {
  first = rules.char_at(text.bytes, start)
  first is 'ก'..='ฮ' and every at in start..text.size {
    if text.is_boundary(at) { rules.char_at(text.bytes, at) == first }
  }
}

pub proof fn a_shout_is_recognized(dictionary: Dictionary, text: Str, word_size: Int) {
  require input.is_well_formed(text.bytes), is_shout(dictionary, text, word_size)

  // It's never refused, and nothing in it is reported.
  claim if segment(dictionary, text.bytes) fails Problem(_) { false }
  claim if segment(dictionary, text.bytes) returns found { found.unknown.is_empty() }

  repeats_are_copies(text, word_size)
  prove rules.can_end_word(text, 0, word_size)
  prove reading.is_word(dictionary, text, 0, text.size)
  prove reading.can_leave_fewer(dictionary, text, 0, 1)
}

proof fn repeats_are_copies(text: Str, start: Int) {
  decreases text.size - start
  require 3 <= start <= text.size - 6, repeats_to_end(text, start - 3)
  claim rules.are_copies(text.bytes, start, text.size)

  rules.char_ends_at_boundary(text, start - 3)
  rules.char_ends_at_boundary(text, start)
  rules.char_ends_at_boundary(text, start + 3)
  if start + 6 < text.size {
    rules.char_ends_at_boundary(text, start + 6)
    repeats_are_copies(text, start + 3)
  }
}
