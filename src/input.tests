import unicode

expect checked_line("ไป OK") == "ไป OK"
expect checked_line("") == ""
expect checked_line("ไป\nมา") fails :control_character(6)
expect checked_line(concat(["ไป", [0]]), offset: 10) fails :control_character(16)
expect checked_line("ไป\u{2028}") fails :control_character(6)
expect checked_line("a\tb\n") fails :control_character(1)

test "each problem has a message of its own" {
  expect Problem.invalid_utf8(3).message() == "invalid UTF-8 at byte 3"
  expect Problem.control_character(4).message()
    == "a line break or another control character at byte 4"
  expect Problem.blank_word.message() == "the word is blank"
  expect Problem.bad_width.message() == "the width is negative or not a number"
  expect Problem.bad_measurement.message() == "a measurement was negative or not a number"
}

test "invalid UTF-8 is reported where its character starts" {
  cut_short: List<u8> = [0xe0, 0xb8]
  tis_620: List<u8> = [0xe4, 0xbb, 0x20]
  overlong: List<u8> = [0xc0, 0x80]
  surrogate: List<u8> = [0xed, 0xa0, 0x80]
  bad = each(cut_short, tis_620, overlong, surrogate)
  expect checked_line(concat(["ไป", bad])) fails :invalid_utf8(6)
}

test "the control characters and the spaces are Unicode's" {
  for code in 0..=0x10ffff {
    char = Char.of(u32(code)) else continue
    category = unicode.category(char)
    expect is_control(char) == (category is :control | :line_separator | :paragraph_separator)

    // Three of Unicode's spaces forbid a break, and Ogham's is drawn as a line.
    is_left_out = char is '\u{a0}' | '\u{2007}' | '\u{202f}' | '\u{1680}'
    expect is_space(char)
      == (category is :space_separator and not is_left_out or char == '\u{200b}')
  }
}

test "a control character beyond ASCII's first 32 is refused too" {
  control = each("\u{7f}", "\u{80}", "\u{85}", "\u{9f}", "\u{2029}")
  expect checked_line("ไป{control}มา") fails :control_character(6)
}
