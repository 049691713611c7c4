expect checked_line("ไป OK") == "ไป OK"
expect checked_line("") == ""
expect checked_line("ไป\nมา") fails :control_character(6)
expect checked_line(concat(["ไป", [0]]), offset: 10) fails :control_character(16)
expect checked_line("ไป\u{2028}") fails :control_character(6)
expect Problem.invalid_utf8(3).message() == "invalid UTF-8 at byte 3"

test "invalid UTF-8 is reported where its character starts" {
  cut_short: List<u8> = [0xe0, 0xb8]
  tis_620: List<u8> = [0xe4, 0xbb, 0x20]
  overlong: List<u8> = [0xc0, 0x80]
  surrogate: List<u8> = [0xed, 0xa0, 0x80]
  bad = each(cut_short, tis_620, overlong, surrogate)
  expect checked_line(concat(["ไป", bad])) fails :invalid_utf8(6)
}
