test "a word list may have a byte order mark, comments, CR LF, blank lines and repeats" {
  dictionary = Dictionary.new("\u{feff}# verbs\r\nไป\r\n\r\n  มา \nไป\nสมชาย ใจดี")
  expect dictionary.word_count() == 3
  expect ["ไป", "มา", "สมชาย ใจดี"].all(word => dictionary.has(word))
  expect not dictionary.has("สมชาย")
}

expect Dictionary.new("").word_count() == 0
expect Dictionary.new("ไป\nมา\t120\n") fails :control_character(13)
expect Dictionary.new(concat(["\u{feff}ไป\n", [0xff]])) fails :invalid_utf8(10)

test "a name is added once, and a refused one changes nothing" {
  var dictionary = Dictionary.new("ไป")
  expect dictionary.add(" มานี\u{200b}")
  expect not dictionary.add("มานี")
  expect dictionary.add(each("", " ")) fails :blank_word
  expect dictionary.add("ชูใจ\n") fails :control_character(12)
  expect dictionary.word_count() == 2 and dictionary.has("มานี") and dictionary.has("ไป")
}

test "any bytes are read as a word list or refused" (bytes: List<u8>) {
  dictionary = Dictionary.new(bytes) catch problem {
    expect problem is :invalid_utf8(at) | :control_character(at) and at < bytes.size
    return
  }

  expect dictionary.word_count() <= bytes.count(byte => byte == '\n') + 1
}
