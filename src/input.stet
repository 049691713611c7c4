// Checks what the editor hands over. Text comes in as bytes, because a C++ caller that passed
// invalid UTF-8 as a Str would be aborted, where it should get an error to show.

import ./rules

// Why a call was refused. A position counts bytes from the start of what was passed.
pub type Problem =
  | invalid_utf8(Size)
  | control_character(Size)
  | blank_word
  | bad_width
  | bad_measurement

Problem is Shown {
  fn text(self) -> Text {
    match self {
      :invalid_utf8(at) => "invalid UTF-8 at byte {at}"
      :control_character(at) => "a line break or another control character at byte {at}"
      :blank_word => "the word is blank"
      :bad_width => "the width is negative or not a number"
      :bad_measurement => "a measurement was negative or not a number"
    }
  }
}

// Returns a sentence in English that describes the problem.
export fn Problem.message(self) -> Text { "{self}" }

// Returns the bytes as one line of text. `offset` is added to the position of a problem.
pub fn checked_line(bytes: [u8], offset: Size = 0) -> Str fails Problem {
  proved require offset + bytes.size <= 1 << 56
  claim succeeds == is_well_formed(bytes)
  claim if succeeds { result.bytes == bytes }
  claim if fails Problem(problem) { is_found_in(problem, bytes, offset) }

  if bytes.find_invalid_utf8() is some(at) { fail :invalid_utf8(offset + at) }
  for at in 0..bytes.size {
    if bytes.decode_char(at) is some((char, _)) and is_control(char) {
      fail :control_character(offset + at)
    }
  }

  bytes.utf8() else panic("no invalid byte was found")
}

pub spec fn is_well_formed(bytes: [u8]) -> Bool {
  is_utf8(bytes) and every at in 0..bytes.size { not has_control_at(bytes, at) }
}

// The problem is where the bytes stop being UTF-8, or if they don't, at the first control
// character.
pub spec fn is_found_in(problem: Problem, bytes: [u8], offset: Int) -> Bool {
  match problem {
    :invalid_utf8(position) => {
      at = position - offset
      0 <= at < bytes.size and is_utf8(bytes[..at]) and not utf8_whole(bytes, at)
    }
    :control_character(position) => is_utf8(bytes)
      and has_control_at(bytes, position - offset)
      and every at in 0..position - offset { not has_control_at(bytes, at) }
    else => false
  }
}

spec fn has_control_at(bytes: [u8], at: Int) -> Bool {
  0 <= at < bytes.size and bytes.decode_char(at) is some((char, _)) and rules.is_control(char)
}

// No width can be measured for a line that holds one of these.
fn is_control(char: Char) -> Bool {
  char is '\u{0}'..='\u{1f}' | '\u{7f}'..='\u{9f}' | '\u{2028}' | '\u{2029}'
}

// Whether a character is a space that a line may break at. No-break spaces aren't, and the
// zero-width space is, since Thai writers use it to mark a boundary by hand.
pub fn is_space(char: Char) -> Bool {
  claim result == rules.is_space(char)

  char is ' ' | '\u{2000}'..='\u{2006}' | '\u{2008}'..='\u{200b}' | '\u{205f}' | '\u{3000}'
}
