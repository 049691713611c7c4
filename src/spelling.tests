// Returns the text with | at each place where it can be cut.
fn cuts(text: Str) -> Text {
  var marked = ""
  for char in text.chars {
    at = marked.size - marked.count("|")
    if at > 0 and can_cut(text, at) { marked.push('|') }
    marked.push_char(char)
  }

  marked
}

test "vowels and marks stay with their consonant" {
  expect cuts("ไปโน่นแม่ใจ") == "ไป|โน่|น|แม่|ใจ"
  expect cuts("น้ำจะมาดู") == "น้ำ|จะ|มา|ดู"
  expect cuts("เกาะฤๅษี") == "เกาะ|ฤๅ|ษี"
}

test "a vowel that's spelled with a consonant stays whole" {
  word = each("ตัว", "ชั่ว", "มือ", "ชื่อ", "เรือ", "เป็น", "เก็บ", "เสีย", "เสี่ย")
  expect cuts(word) == word
}

expect cuts("เปลี่ยน") == "เป|ลี่ย|น"
expect cuts("มียา") == "มี|ยา"
expect cuts("ทะเลมียา") == "ทะ|เล|มี|ยา"
expect cuts("ก็ดี") == "ก็|ดี"

test "a ย with a vowel or a tone mark of its own isn't the end of the vowel before it" {
  expect cuts("เตรียัง") == "เต|รี|ยัง"
  expect cuts("เหมียา") == "เห|มี|ยา"
  expect cuts("เหนี่ย่า") == "เห|นี่|ย่า"
}

test "the ะ of เกี๊ยะ is a part of the same vowel" {
  expect cuts("เกี๊ยะ") == "เกี๊ยะ"
  expect cuts("เปรี๊ยะ") == "เป|รี๊ยะ"
}

test "silent letters stay with the syllable that they end" {
  expect cuts("การ์ตู") == "การ์|ตู"
  expect cuts("จันทร์") == "จันทร์"
  expect cuts("สิทธิ์") == "สิทธิ์"
  expect cuts("พันธุ์") == "พันธุ์"
}

test "mistyped letters are kept together too" {
  expect cuts("เเม่") == "เเม่"  // This has two เ in place of แ.
  expect cuts("น\u{e4d}\u{e49}า") == "น\u{e4d}\u{e49}า"
  expect cuts("ท\u{e48}\u{e35}\u{e35}") == "ท\u{e48}\u{e35}\u{e35}"
}

expect not can_cut("มามา", each(1, 2, 13))
expect is_doubtful("แปล", 6) and is_doubtful("เหมือน", 6)
expect is_doubtful("ช่อง", 6) and is_doubtful("สวน", 3)
expect not is_doubtful("ไปมา", 6) and not is_doubtful("คนอื่น", 6) and not is_doubtful("มาออก", 6)
expect is_letter_at(each("ก", "เ", "\u{e48}", "ลฯ"), 0)
expect not is_letter_at(each("a", " ", "๑", "ๆ", "ฯ", "฿", ""), 0)
expect not is_letter_at("ฯลฯ", 3)
expect is_lone_consonant(each("ก", "ม่"))
expect not is_lone_consonant(each("มา", "นก", "เ", "abc", ""))
