import ./samples { alphabet }

// Returns the text with | at each place where it can be cut.
fn cuts(text: Str) -> Text {
  var marked = ""
  for char in text.chars {
    at = marked.size - marked.count("|")
    if at > 0 and can_cut(text, at) { marked.push('|') }
    marked.push_char(char)
  }

  marked
}

test "vowels and marks stay with their consonant" {
  expect cuts("ไปโน่นแม่ใจ") == "ไป|โน่|น|แม่|ใจ"
  expect cuts("น้ำจะมาดู") == "น้ำ|จะ|มา|ดู"
  expect cuts("เกาะฤๅษี") == "เกาะ|ฤๅ|ษี"
}

test "a vowel that's spelled with a consonant stays whole" {
  word = each("ตัว", "ชั่ว", "มือ", "ชื่อ", "เรือ", "เป็น", "เก็บ", "เสีย", "เสี่ย")
  expect cuts(word) == word
}

expect cuts("มียา") == "มี|ยา"
expect cuts("ทะเลมียา") == "ทะ|เล|มี|ยา"
expect cuts("ก็ดี") == "ก็|ดี"

test "a ย with a vowel or a tone mark of its own isn't the end of the vowel before it" {
  expect cuts("เตรียัง") == "เต|รี|ยัง"
  expect cuts("เหมียา") == "เห|มี|ยา"
  expect cuts("เหนี่ย่า") == "เห|นี่|ย่า"
}

test "the ะ of เกี๊ยะ is a part of the same vowel" { expect cuts("เกี๊ยะ") == "เกี๊ยะ" }

test "only a word that holds the เ may end inside what looks like sara ia" {
  (word, end) = each(("เปลี่ยน", 15), ("เปรี๊ยะ", 15), ("เกรียง", 12))
  expect can_end_word(word, 0, end) and is_doubtful(word, end)
  expect not can_end_word(word, each(3, 6), end)
}

expect can_end_word(each("เหมียา", "เคมียก"), 6, 12) and not can_end_word("เสีย", 0, 9)

test "silent letters stay with the syllable that they end" {
  expect cuts("การ์ตู") == "การ์|ตู"
  expect cuts("จันทร์") == "จันทร์"
  expect cuts("สิทธิ์") == "สิทธิ์"
  expect cuts("พันธุ์") == "พันธุ์"
}

test "mistyped letters are kept together too" {
  expect cuts("เเม่") == "เเม่"  // This has two เ in place of แ.
  expect cuts("น\u{e4d}\u{e49}า") == "น\u{e4d}\u{e49}า"
  expect cuts("ท\u{e48}\u{e35}\u{e35}") == "ท\u{e48}\u{e35}\u{e35}"
}

expect not can_cut("มามา", each(1, 2, 13))
expect is_doubtful("แปล", 6) and is_doubtful("เหมือน", 6)
expect is_doubtful("ช่อง", 6) and is_doubtful("สวน", 3)
expect not is_doubtful("ไปมา", 6) and not is_doubtful("คนอื่น", 6) and not is_doubtful("มาออก", 6)
expect is_letter_at(each("ก", "เ", "\u{e48}", "ลฯ"), 0)
expect not is_letter_at(each("a", " ", "๑", "ๆ", "ฯ", "฿", ""), 0)
expect not is_letter_at("ฯลฯ", 3) and is_letter_at(each("ฯลม", "กลฯ", "ฯกฯ"), 3)
expect is_lone_consonant(each("ก", "ม่"))
expect not is_lone_consonant(each("มา", "นก", "เ", "abc", ""))

const tone_marks = "\u{e48}\u{e49}\u{e4a}\u{e4b}"

test "the consonants are the alphabet's, and the tone marks are the four" {
  for code in 0xdf0..0xe90 {
    char = Char.of(u32(code)) else panic("these aren't surrogates")
    expect is_lone_consonant("{char}") == alphabet.contains("{char}")
    expect is_lone_consonant("ม{char}") == tone_marks.contains("{char}")
  }
}

expect not is_lone_consonant(each("ม่า", "ก่ง"))

test "a tone mark doesn't hide the vowel under it" {
  for tone in tone_marks.chars {
    for word in ["ตั{tone}ว", "มื{tone}อ", "เสี{tone}ย"] { expect cuts(word) == word }
    expect is_doubtful("ช{tone}อง", 6)
  }
}

// There's a word here for each pair of consonants that can start a syllable.
const onset_words = "กรง กลาง กว่า ขรุขระ ขลุ่ย ขวา ครู คลอง ความ บรั่นดี บล็อก ปรับ ปลา พระ พลอย ฟรี ฟลุต"
  + " จริง ดราม่า ตรง ทราย ซรวด ศรี สร้าง ผลัก หงาย หญิง หนู หมา หยุด หรือ หลับ หวาน"

test "the pairs that can start a syllable are those that start a word here" {
  for first in alphabet.chars {
    for second in alphabet.chars {
      pair = "{first}{second}"
      expect may_split_onset(pair, 3) == onset_words.words().any(word => word.starts_with(pair))
    }
  }
}

// Whether the place that's marked with | is doubtful.
fn doubts(marked: Str) -> Bool {
  is_doubtful(marked.replace("|", ""), marked.find_or_end('|'))
}

test "a cut is doubtful where a consonant may share or spell a vowel" {
  expect doubts(each("เป|ล่า", "แก|ล้ง", "โก|รธ", "ให|ม่", "ไก|ล"))
  expect doubts(each("ข|อง", "ส่|วน", "อังก|ฤษ", "เค|ย", "เปร|ย", "เอ่|ย"))
  expect doubts(each("ธ|รรม", "ธร|รม"))
}

expect doubts(each("เย|อะ", "เปร|อะ", "เฉล|ย")) and not doubts(each("คน|อะไร", "ไป|อะ", "เท|อา"))

expect has_own_vowel(each("ไปรับ", "ไปร้าน", "แกรู้"), 6)
expect not has_own_vowel(each("เหมือง", "เปล่า", "แมลง", "แกล้ง", "แหละ", "แกร็น", "โปร่ง"), 6)

test "a cut isn't doubtful where the next letter can only start a syllable" {
  expect not doubts(each("คน|อื่น", "คน|ว่า", "เท|ยา", "คน|รัก", "การ|รัก"))
  expect not doubts(each("มา|ออก", "มา|วง", "มา|รวม", "a|อก"))
  expect not doubts(each("คน|ยก", "เทพ|ยก", "คน|รวม", "คน|ลง", "นก|ลง", "ไป|ดู"))
}

test "any consonant that comes three times running is found, wherever it is" {
  letter = each(alphabet.char_list())
  before = each("", "a", "มา")
  text = "{before}{letter}{letter}{letter}{each("", "า", "!")}"
  for at in 0..=text.size {
    expect starts_copies(text, at) == (at == before.size + thai_size)
  }
}

test "two of a consonant aren't a triple, and nor are three of anything else" {
  text = each(
    "",
    "ยย",
    "ยย ย",
    "ยยกกย",
    "าาา",
    "เเเ",
    "\u{e48}\u{e48}\u{e48}",
    "ๆๆๆ",
    "๕๕๕",
    "aaaaaaaaa",
  )
  for at in 0..=text.size { expect not starts_copies(text, at) }
}
