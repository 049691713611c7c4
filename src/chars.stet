// Reads the character on either side of a position in a text.

import ./rules

pub fn char_before(text: Str, at: Size) -> Char {
  proved require 0 < at and text.is_boundary(at)
  claim result == rules.char_before(text, at)
  claim result.utf8_size() <= at and text.is_boundary(at - result.utf8_size())

  var line = text[..at]
  line.next_back() else panic("it isn't the start")
}

pub fn char_after(text: Str, at: Size) -> Char {
  proved require at < text.size and text.is_boundary(at)
  claim result == rules.char_at(text.bytes, at)
  claim text.is_boundary(at + result.utf8_size())

  proof rules.char_ends_at_boundary(text, at)
  (char, _) = text.bytes.decode_char(at) else panic("it isn't the end")
  char
}
