// What the claims mean by a letter, a space, a control character, the title ฯพณฯ, a dash, the
// copies that draw a word out, and a place where two words may meet. This is written from Unicode's
// charts and from NOTES.md. It must never call the code that it judges, or a slip there would
// change the claims too.

import unicode

// Unicode's control characters, and its line and paragraph separators.
pub spec fn is_control(char: Char) -> Bool {
  code = Int(char)
  code < 0x20 or 0x7f <= code < 0xa0 or code == 0x2028 or code == 0x2029
}

// Unicode's blank spaces, apart from those that forbid a break, and the zero-width space.
pub spec fn is_space(char: Char) -> Bool {
  code = Int(char)
  code == 0x20 or 0x2000 <= code <= 0x200b and code != 0x2007 or code == 0x205f or code == 0x3000
}

// Whether every character that starts from `start` up to `end` is a space.
pub spec fn are_spaces(text: [u8], start: Int, end: Int) -> Bool {
  every at in start..end {
    is_continuation_byte(text, at) or is_space(char_at(text, at))
  }
}

// Whether the bytes from `start` up to `end` are the text without the spaces around it.
pub spec fn is_trimmed(text: Str, start: Int, end: Int) -> Bool {
  0 <= start <= end <= text.size
    and text.is_boundary(start)
    and text.is_boundary(end)
    and are_spaces(text.bytes, 0, start)
    and are_spaces(text.bytes, end, text.size)
    and (start == end or has_no_outer_space(text.bytes, start, end))
}

// No space starts at `start`, and none ends at `end`.
pub spec fn has_no_outer_space(text: [u8], start: Int, end: Int) -> Bool {
  not is_space(char_at(text, start)) and not is_after_space(text, end)
}

// U+0020 takes one byte, and every other space takes three.
spec fn is_after_space(text: [u8], at: Int) -> Bool {
  char_at(text, at - 1) == ' ' or is_space(char_at(text, at - 3)) and char_at(text, at - 3) != ' '
}

// Whether a Thai letter starts at `at`. The ล of ฯลฯ doesn't count, since that's a sign.
pub spec fn is_letter_at(text: [u8], at: Int) -> Bool {
  here = char_at(text, at)
  is_letter(here)
    and not (char_at(text, at - 3) == 'ฯ' and here == 'ล' and char_at(text, at + 3) == 'ฯ')
}

// Whether the title ฯพณฯ starts at `at`, with a ฯ that doesn't end ฯลฯ.
pub spec fn starts_title(text: [u8], at: Int) -> Bool {
  is_title_at(text, at) and not (char_at(text, at - 6) == 'ฯ' and char_at(text, at - 3) == 'ล')
}

spec fn is_title_at(text: [u8], at: Int) -> Bool {
  char_at(text, at) == 'ฯ'
    and char_at(text, at + 3) == 'พ'
    and char_at(text, at + 6) == 'ณ'
    and char_at(text, at + 9) == 'ฯ'
}

pub spec fn is_inside_title(text: [u8], at: Int) -> Bool {
  is_title_at(text, at - 3) or is_title_at(text, at - 6) or is_title_at(text, at - 9)
}

// Whether the bytes from `start` up to `end` are two or more copies of the Thai consonant that's
// just before them.
pub spec fn are_copies(text: [u8], start: Int, end: Int) -> Bool {
  decreases end - start
  claim if result { is_tripled(text, end - 9) }

  end - start >= 6
    and is_tripled(text, start - 3)
    and (end - start == 6 or are_copies(text, start + 3, end))
}

// Whether these bytes are just one consonant twice, with another copy straight before or after.
pub spec fn is_doubled_in_run(text: [u8], start: Int, end: Int) -> Bool {
  first = char_at(text, start)
  end == start + 6
    and is_consonant(first)
    and char_at(text, start + 3) == first
    and (char_at(text, start - 3) == first or char_at(text, end) == first)
}

// Whether some Thai consonant comes three times running.
pub spec fn has_triple(text: [u8]) -> Bool {
  any at in 0..text.size { is_tripled(text, at) }
}

// Whether a Thai consonant starts at `at`, and comes twice more.
pub spec fn is_tripled(text: [u8], at: Int) -> Bool {
  first = char_at(text, at)
  is_consonant(first) and char_at(text, at + 3) == first and char_at(text, at + 6) == first
}

// Whether a letter or a digit, of any script, starts somewhere from `start` up to `end`.
pub spec fn has_letter_or_digit(text: [u8], start: Int, end: Int) -> Bool {
  any at in start..end { is_letter_or_digit(char_at(text, at)) }
}

// Unicode calls ๆ and ฯ letters, but they're signs that only go with a word.
pub spec fn is_letter_or_digit(char: Char) -> Bool {
  is_letter(char) or unicode.is_digit(char) or unicode.is_letter(char) and char is not 'ๆ' | 'ฯ'
}

// Whether a dash starts at `at`, or direction marks that are straight before one.
pub spec fn is_dash_at(text: [u8], at: Int) -> Bool {
  decreases text.size - at

  if at < 0 or at >= text.size { return false }
  here = char_at(text, at)
  if is_direction_mark(here) { is_dash_at(text, at + 3) } else { is_dash(here) }
}

// Whether dashes end at `at` that don't stand alone, as in จะ--.
pub spec fn is_cut_off(text: Str, at: Int) -> Bool {
  is_dash(char_before(text, at)) and not stands_alone(text, at)
}

// Only dashes and their direction marks come between a space, or the text's start, and `at`.
pub spec fn stands_alone(text: Str, at: Int) -> Bool {
  decreases at

  if at <= 0 { return true }
  last = char_before(text, at)
  if is_dash(last) or is_direction_mark(last) {
    stands_alone(text, at - last.utf8_size())
  } else {
    is_space(last)
  }
}

pub spec fn is_dash(char: Char) -> Bool { unicode.category(char) is :dash_punctuation }

// The left-to-right and right-to-left marks.
spec fn is_direction_mark(char: Char) -> Bool { Int(char) == 0x200e or Int(char) == 0x200f }

// How many Thai letters start before `end`.
pub spec fn letters_before(text: Str, end: Int) -> Int {
  decreases end

  if end <= 0 { return 0 }
  letters_before(text, end - 1) + if is_letter_at(text.bytes, end - 1) { 1 } else { 0 }
}

// How many characters start before `end`.
pub spec fn chars_before(text: Str, end: Int) -> Int {
  decreases end

  if end <= 0 { return 0 }
  chars_before(text, end - 1) + if text.is_boundary(end - 1) { 1 } else { 0 }
}

// Whether one word may end at `at`, and another start there.
pub spec fn can_meet(text: Str, at: Int) -> Bool {
  text.is_boundary(at)
    and keeps_vowels(text.bytes, at)
    and not is_in_spelled_vowel(text.bytes, at)
    and not is_before_silent_ending(text.bytes, at)
}

// Whether a word that starts at `start` may end at `end`. One that may end inside sara ia has to
// hold the เ, which shows that the vowel is the word's own and is finished.
pub spec fn can_end_word(text: Str, start: Int, end: Int) -> Bool {
  can_meet(text, end)
    and if may_split_sara_ia(text.bytes, end) { start <= last_before_tone(text.bytes, end) - 9 }
}

// Whether a word that ends at `stem_end` may be drawn out as far as `end`.
pub spec fn can_draw_out(text: Str, stem_end: Int, end: Int) -> Bool {
  are_copies(text.bytes, stem_end, end) and can_meet(text, end)
}

// Whether `at` may be inside a vowel that's written around two consonants.
pub spec fn may_split_vowel(text: [u8], at: Int) -> Bool {
  is_in_pair(text, at) or may_split_sara_ia(text, at)
}

// Whether `at` is between any consonant and ร, after a vowel that's written first, as in เธรด.
pub spec fn is_in_pair_with_ro(text: [u8], at: Int) -> Bool {
  char_at(text, at - 6) is 'เ' | 'แ' | 'โ' | 'ใ' | 'ไ'
    and is_consonant(char_at(text, at - 3))
    and char_at(text, at) == 'ร'
}

// No place but these is ever doubted. The letter at `at` may share a vowel, or it's one that can
// spell a vowel.
pub spec fn may_be_in_doubt(text: [u8], at: Int) -> Bool {
  is_in_pair(text, at) or char_at(text, at) is 'อ' | 'ว' | 'ย' | 'ร' | 'ฤ' and is_bare(text, at)
}

// The consonants on the two sides of `at` may share the vowel that's written before them.
spec fn is_in_pair(text: [u8], at: Int) -> Bool {
  is_written_before(char_at(text, at - 6))
    and can_share_vowel(char_at(text, at - 3), char_at(text, at))
}

// The ย at `at` may end a sara ia that's written around two consonants, as in เปลี่ยน.
spec fn may_split_sara_ia(text: [u8], at: Int) -> Bool {
  sign = last_before_tone(text, at)
  char_at(text, sign - 9) == 'เ'
    and can_share_vowel(char_at(text, sign - 6), char_at(text, sign - 3))
    and char_at(text, sign) == '\u{e35}'
    and char_at(text, at) == 'ย'
    and is_bare(text, at)
}

// No vowel before `at` still lacks its consonant, and no vowel or mark after it needs one.
spec fn keeps_vowels(text: [u8], at: Int) -> Bool {
  not lacks_consonant(text, at) and not is_written_after(char_at(text, at))
}

// A vowel that's written before its consonant comes just before `at`, or with only marks after it.
pub spec fn lacks_consonant(text: [u8], at: Int) -> Bool {
  decreases at

  if at < 3 { return false }
  last = char_at(text, at - 3)
  is_written_before(last) or is_written_after(last) and lacks_consonant(text, at - 3)
}

// Whether any reader would see that one syllable ends at `at` and another starts. This says nothing
// of what's forbidden, so it shows up a rule that forbids too much.
pub spec fn is_plainly_between_syllables(text: [u8], at: Int) -> Bool {
  last = char_at(text, last_before_tone(text, at))
  has_ended = is_consonant(last)
    or last is 'ะ' | 'า' | 'ำ' | '\u{e34}'..='\u{e36}' | '\u{e38}' | '\u{e39}' | '\u{e4c}'

  (first, second) = (char_at(text, at), char_at(text, at + 3))
  has_own_vowel = is_tone(second)
    or second is '\u{e31}'..='\u{e39}' | '\u{e47}' and char_at(text, at + 6) != '\u{e4c}'

  has_ended
    and not lacks_consonant(text, at)
    and (is_written_before(first) or is_consonant(first) and has_own_vowel)
}

// The consonant at `at` is needed by the vowel before it.
spec fn is_in_spelled_vowel(text: [u8], at: Int) -> Bool {
  sign = last_before_tone(text, at)
  is_consonant(char_at(text, at)) and match char_at(text, sign) {
    '\u{e31}' | '\u{e37}' => true  // ตัว, มือ
    // This is as in เป็น and เก็บ. The word ก็ needs nothing after it.
    '\u{e47}' => char_at(text, sign - 3) != 'ก' or is_written_before(char_at(text, sign - 6))
    // This is as in เสีย.
    '\u{e35}' => char_at(text, sign - 6) == 'เ' and char_at(text, at) == 'ย' and is_bare(text, at)
    else => false
  }
}

// The letter at `at` has no vowel sign or tone mark, unless it's the ะ of เกี๊ยะ or เยอะ.
spec fn is_bare(text: [u8], at: Int) -> Bool {
  char_at(text, at + 3) == 'ะ' or not is_written_after(char_at(text, at + 3))
}

// Whether one vowel can be written around both consonants, as in เธรด, แปล, แสดง and แมลง.
spec fn can_share_vowel(first: Char, second: Char) -> Bool {
  if second == 'ร' { return is_consonant(first) }

  match first {
    'ข' | 'ฉ' | 'ถ' | 'ผ' | 'ศ' | 'ส' => is_consonant(second)
    'ห' => second is 'ง' | 'ญ' | 'น' | 'ม' | 'ย' | 'ล' | 'ว'
    'ก' => second is 'ล' | 'ว' | 'ษ'
    'ค' => second is 'ล' | 'ว'
    'จ' => second == 'ว'
    'ต' => second is 'น' | 'ล'
    'พ' => second is 'น' | 'ย' | 'ล'
    'ช' | 'บ' | 'ป' | 'ฟ' | 'ม' => second == 'ล'
    else => false
  }
}

// One or two consonants start at `at`, and are marked as silent, as in การ์ตูน, จันทร์ and สิทธิ์.
spec fn is_before_silent_ending(text: [u8], at: Int) -> Bool {
  is_silenced(text, at) or is_consonant(char_at(text, at)) and is_silenced(text, at + 3)
}

spec fn is_silenced(text: [u8], at: Int) -> Bool {
  next = char_at(text, at + 3)
  is_consonant(char_at(text, at))
    and (next == '\u{e4c}' or next is '\u{e34}' | '\u{e38}' and char_at(text, at + 6) == '\u{e4c}')
}

// Where the Thai character before `at` starts, or the one before that if it's a tone mark.
spec fn last_before_tone(text: [u8], at: Int) -> Int {
  if is_tone(char_at(text, at - 3)) { at - 6 } else { at - 3 }
}

// The character that starts at `at`, or U+0000 if none does.
pub spec fn char_at(text: [u8], at: Int) -> Char {
  if 0 <= at < text.size and text.decode_char(at) is some((char, _)) { char } else { '\u{0}' }
}

// The character that ends at `at`.
pub spec fn char_before(text: Str, at: Int) -> Char {
  if text.is_boundary(at - 1) { return char_at(text.bytes, at - 1) }
  if text.is_boundary(at - 2) { return char_at(text.bytes, at - 2) }
  char_at(text.bytes, if text.is_boundary(at - 3) { at - 3 } else { at - 4 })
}

pub spec fn is_letter(char: Char) -> Bool {
  is_consonant(char) or is_written_before(char) or is_written_after(char)
}

spec fn is_consonant(char: Char) -> Bool { 0xe01 <= Int(char) <= 0xe2e }

spec fn is_tone(char: Char) -> Bool { 0xe48 <= Int(char) <= 0xe4b }

spec fn is_written_before(char: Char) -> Bool { 0xe40 <= Int(char) <= 0xe44 }

// The vowels and marks that are written after, above or below their consonant.
spec fn is_written_after(char: Char) -> Bool {
  0xe30 <= Int(char) <= 0xe3a or 0xe45 <= Int(char) <= 0xe4e and char != 'ๆ'
}

pub proof fn char_ends_at_boundary(text: Str, at: Int) {
  require 0 <= at < text.size, text.is_boundary(at)
  claim utf8_whole(text.bytes, at) and text.is_boundary(at + utf8_width(text.bytes[at]))

  utf8_chars_cut(text.bytes, at)
  utf8_rest(text.bytes[at..])
}

pub proof fn char_counts_once(text: Str, at: Int) {
  require 0 <= at < text.size, text.is_boundary(at)
  claim chars_before(text, at + utf8_width(text.bytes[at])) == chars_before(text, at) + 1

  char_ends_at_boundary(text, at)
}

pub proof fn no_dash_is_thai() {
  claim every char: Char {
    if 0xe00 <= Int(char) <= 0xe7f { not is_dash(char) }
  }
}

pub proof fn no_space_is_a_dash() {
  claim every char: Char {
    if is_space(char) { not is_dash(char) }
  }
}
