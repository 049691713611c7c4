import ./src/answers { columns, segmented_with, shown_lines, wrapped, wrapped_with }
import ./src/samples { Excerpt, Fragment }

test "a name is reported until it's added" {
  var dictionary = samples.sample_dictionary()
  text = "ฉันรักสุมาลี"
  expect segment(dictionary, text).unknown
    == [Span { start: 18, end: 24 }, Span { start: 30, end: 36 }]

  expect dictionary.add("สุมาลี")
  expect segment(dictionary, text) == Segments {
    breaks: [Break { line_end: 9, next_start: 9 }, Break { line_end: 18, next_start: 18 }],
    unknown: [],
  }
}

test "the title ฯพณฯ is whole and may start a line, and is reported until it's added" {
  var dictionary = samples.sample_dictionary()
  text = "เรียนฯพณฯท่าน"
  around_title = [Break { line_end: 15, next_start: 15 }, Break { line_end: 27, next_start: 27 }]
  expect segment(dictionary, text)
    == Segments { breaks: around_title, unknown: [Span { start: 18, end: 24 }] }

  expect dictionary.add("ฯพณฯ")
  expect segment(dictionary, text) == Segments { breaks: around_title, unknown: [] }
}

test "with no words listed, every run of Thai letters is reported" {
  text = "ฮา ha ๕๕ฤๅษีๆ(ไป)ฯลฯ"
  expect segment(Dictionary.new(""), text).unknown.map(span => copy text[span.start..span.end])
    == ["ฮา", "ฤๅษี", "ไป"]
}

expect segment(Dictionary.new(""), "ไป\nมา") fails :control_character(6)

// Whether the line ends in Thai letters whose last vowel that's written first has no consonant yet.
fn owes_consonant(line: Str) -> Bool {
  last =
    line.char_list().last_where(char => char is not '\u{e30}'..='\u{e3a}' | '\u{e47}'..='\u{e4e}')
  last is some(char) and char is 'เ'..='ไ'
}

test "no break does harm" (fragments: List<Fragment>, excerpts: List<Excerpt>) {
  text = samples.spell(fragments)
  found = segment(Dictionary.new(samples.excerpt_words(fragments, excerpts).join("\n")), text)
  var previous = 0
  for place in found.breaks {
    expect previous < place.line_end <= place.next_start < text.size
    (line, rest) = (text[..place.line_end], text[place.next_start..])
    expect not ["เ", " ", "("].any(end => line.ends_with(end))
    expect not owes_consonant(line)
    expect not ["า", "\u{e48}", "ๆ", " "].any(start => rest.starts_with(start))
    expect text[place.line_end..place.next_start].is_blank()
    expect found.unknown.all(span => span.end <= place.line_end or place.next_start <= span.start)
    previous = place.next_start
  }
}

// Real words, as a reader sees them. The brackets hold a vowel and the consonants that it's written
// around.
const marked_words = "[เปล่า] [แปล]ง [โปร]ด [ไกล] [ใคร] [แกล้]ง [เพลิ]น [เกลือ] [เครื่อ]ง [เปลี่ย]น"
  + " [เกรีย]ง [เปรี๊ยะ] [เพราะ] [เปรอะ] [เผลอ] [เกล็]ด [เปรย] [แหละ] [แหล่]ง [ใหญ่] [โหล]ด"
  + " [เหมือ]ง [เหมีย]ว [เหนื่อ]ย [เหงา] [แขน]ง [เขย่า] [เขม็]ง [โขม]ง [เฉพาะ] [เฉลี่ย] [เฉลย]"
  + " [โฉน]ด [ไฉน] [แถล]ง [เถลิ]ง [เผชิ]ญ [เผด็]จ [แผน]ก [เผยอ] [เศว]ต [โศล]ก [แสด]ง [เสด็]จ"
  + " [เสมือ]น [เสนอ] [เสบีย]ง [เสถีย]ร [เสงี่ย]ม [แสว]ง [เสวย] [แสยะ] [เกษ]ม [เกษีย]ณ [เจริ]ญ"
  + " [เจว็]ด [เชลย] [เตลิ]ด [โตน]ด [เพนีย]ด [โพย]ม [แมล]ง [เมล็]ด [เอร็]ด"
  + " [เยอะ] [เลอะ] [เทอ]ม [เรีย]น [เรือ]น [เก็]บ [ช่อ]ง [กล่อ]ง [กล้ว]ย [สว]น [กลัว] [ธรร]ม"

// Every run of two or more of a word's characters.
fn parts(word: Str) -> List<Text> {
  var found = List<Text>()
  for start in 0..word.size by 3 {
    for end in start + 6..=word.size by 3 { found.push(word[start..end]) }
  }

  found
}

test "no break cuts the vowel of a word that isn't recognized, whichever parts of it are listed" {
  marked = each(marked_words.words().list())
  word = marked.replace("[", "").replace("]", "")
  vowel_end = marked.find_or_end(']') - 1
  text = word + each("", "ทอง", " ทอง")
  for first in parts(word) {
    for second in parts(word) {
      found = segment(Dictionary.new("{first}\n{second}"), text)
      if found.unknown.any(span => span.start < word.size) {
        expect found.breaks.all(place => place.line_end >= vowel_end)
      }
    }
  }
}

test "a listed word that starts with ร isn't cut out of a loanword, whose start is reported" {
  (marked, stretch) = each(("ฉัน|ชอบ|เธรด|นี้|มาก", "เธ"), ("เชรด", "เช"))
  text = marked.replace("|", "")
  expect segmented_with(samples.sample_dictionary("รด"), text) == (marked, [stretch])
}

test "no marks that are typed between a vowel and its consonant let a break part them" {
  marks = ["", "\u{e31}", "\u{e34}", "\u{e37}", "\u{e38}", "\u{e47}", "\u{e48}", "\u{e4c}", "า"]
  start = each("เ", "แ", "โ", "ใ", "ไ") + each(marks) + each(marks)
  expect segment(Dictionary.new("ดี"), start + each("ดี", " ดี")).breaks == []
}

test "any two sample words are read as known" {
  words = samples.sample_word_list()
  dictionary = samples.sample_dictionary()
  for first in words {
    for second in words { expect segment(dictionary, first + second).unknown == [] }
  }
}

// These end or start with letters that the spelling rules look at, so they test the rules where two
// words meet. Each pair is tried with nothing else listed.
const awkward_words = "เสรี เวที เคมี เก้าอี้ ดี นี่ ก็ เท หันเห ไป แก่ มือ ตัว เสีย เปลี่ยน เกี๊ยะ จันทร์ สิทธิ์ ณ น้ำ"
  + " ยัง ย่า ยอม ยก ยะลา ยุ่ง ออก อยู่ ว่า วง รี ลี้ รวม ฤดู ฤๅษี ธุระ ทิศ นก ฮา ฮ่องกง เย็น"

test "any two listed words are read as two, with a break between them" {
  for first in awkward_words.words() {
    for second in awkward_words.words() {
      expect segment(Dictionary.new("{first}\n{second}"), first + second) == Segments {
        breaks: [Break { line_end: first.size, next_start: first.size }],
        unknown: [],
      }
    }
  }
}

// The ways that a name can end, with กล in place of its last two consonants.
const name_endings =
  "กล กลา กละ กลำ กลี กลู กลัว กลือ แกล แกลี่ โกล ไกล" + " เกล เกลา เกลี เกลี่ เกลีย เกลือ เกลอ"

test "a name is known before any listed word, whichever consonants and vowel it ends in" {
  ending = each(name_endings.words().list())
  next_words = ["ยก", "ยอม", "ยะลา", "ยัง", "ออก", "อะไร", "วง", "รอ", "ไป"]
  for first in samples.alphabet.chars {
    for second in samples.alphabet.chars {
      name = ending.replace("กล", "{first}{second}")
      var dictionary = Dictionary.new(next_words.join("\n"))
      _ = dictionary.add(name)
      for next in next_words {
        found = segment(dictionary, name + next)
        expect found.unknown == [] and found.breaks.map(place => place.line_end) == [name.size]
      }
    }
  }
}

test "adding a name never leaves more letters unrecognized" (
  fragments: List<Fragment>,
  listed: List<Excerpt>,
  added: List<Excerpt>,
) {
  text = samples.spell(fragments)
  var dictionary = Dictionary.new(samples.excerpt_words(fragments, listed).join("\n"))
  for name in samples.excerpt_words(fragments, added) {
    before = segment(dictionary, text).unknown.sum(span => span.end - span.start)
    _ = dictionary.add(name)
    expect segment(dictionary, text).unknown.sum(span => span.end - span.start) <= before
  }
}

test "any text is segmented or refused" (bytes: List<u8>, text: Text) {
  dictionary = Dictionary.new("a\nab\nไป")
  for line in [bytes[..], text.bytes] {
    _ = segment(dictionary, line) catch problem {
      expect problem is :invalid_utf8(at) | :control_character(at) and at < line.size
    }
  }
}

test "a subtitle takes one line, takes two, or is too wide" {
  text = "วันนี้ฉันจะไปโรงเรียนกับเพื่อน"
  expect wrapped(text, 22.0) == (:one_line, "วันนี้ฉันจะไปโรงเรียนกับเพื่อน")
  expect wrapped(text, each(13.0, 21.0)) == (:two_lines, "วันนี้ฉันจะไป/โรงเรียนกับเพื่อน")
  expect wrapped(text, each(0.0, 12.9)) == (:too_wide, "วันนี้ฉันจะไป/โรงเรียนกับเพื่อน")
}

test "an unknown stretch stays whole, even if the subtitle then can't fit" {
  expect wrapped("ไปสุวรรณภูมิ", 6.0) == (:too_wide, "ไป/สุวรรณภูมิ")
  expect wrapped("สุวรรณภูมิ", 6.0) == (:too_wide, "สุวรรณภูมิ")
}

test "an added name isn't split over two lines" {
  var dictionary = Dictionary.new("เขา\nมา\nขอ\nขอน\nที\nแต่งงาน")
  expect dictionary.add("นที")
  expect wrapped_with(dictionary, "เขามาขอนทีแต่งงาน", 10.0) == (:two_lines, "เขามาขอ/นทีแต่งงาน")
}

test "leading dots stay with the first word, even if the subtitle then can't fit" {
  expect wrapped("...ไปมา", 5.0) == (:two_lines, "...ไป/มา")
  expect wrapped("...ไปมา", 4.0) == (:too_wide, "...ไป/มา")
}

test "เสรี doesn't swallow the ย that starts the next word" {
  next = each("ยัง", "ย้าย", "ยอม", "ยก", "ยะลา")
  dictionary = Dictionary.new("เสรี\n{next}\nไม่\nมา")
  found = segment(dictionary, "เสรี{next}ไม่มา")
  expect found.unknown == []
  expect found.breaks.map(place => place.line_end) == [12, 12 + next.size, 21 + next.size]
}

test "a name such as เคลี่ is known before a word that starts with a bare ย" {
  var dictionary = Dictionary.new("ยอม\nแล้ว")
  expect dictionary.add("เคลี่")
  expect segment(dictionary, "เคลี่ยอมแล้ว") == Segments {
    breaks: [Break { line_end: 15, next_start: 15 }, Break { line_end: 24, next_start: 24 }],
    unknown: [],
  }
}

test "a line may break after เสรี" {
  dictionary = Dictionary.new("เสรี\nยัง\nไม่\nมา")
  expect wrap(dictionary, "เสรียัง", 4.0, columns).fit is :two_lines

  // This takes nine columns, so the wider of two lines takes at least five.
  expect wrap(dictionary, "เสรียังไม่มา", 5.0, columns).fit is :two_lines
  expect wrap(dictionary, "เสรียังไม่มา", 4.0, columns).fit is :too_wide
  expect columns("เสรียังไม่มา") == 9.0
}

test "spaces at the ends of a line take no room" {
  expect wrapped("  ไป  มา  ", 6.0) == (:one_line, "ไป  มา")
  expect wrapped("  ไป  มา  ", 2.0) == (:two_lines, "ไป/มา")
  expect wrapped(each("", "  "), 0.0) == (:one_line, "")
}

// Returns the lines in a font where these lines have these widths, and any other is too wide.
fn tie_winner(text: Str, widths: [(Str, F64)]) -> Text {
  layout = wrap(samples.sample_dictionary(), text, 5.0, line => {
    widths.first_where(((listed, _)) => listed == line)?.1 else 9.0
  })

  shown_lines(text, layout)
}

test "a tie goes to a break at a space, even if it's later and its top line is wider" {
  expect tie_winner("ไปมา หา", [("ไป", 2.0), ("มา หา", 4.0), ("ไปมา", 4.0), ("หา", 2.0)])
    == "ไปมา/หา"
  expect tie_winner("ไป มาหา", [("ไป", 4.0), ("มาหา", 2.0), ("ไป มา", 2.0), ("หา", 4.0)])
    == "ไป/มาหา"
}

test "a space doesn't make up for worse balance" {
  expect tie_winner("ไปมา หา", [("ไป", 2.0), ("มา หา", 3.9), ("ไปมา", 4.0), ("หา", 2.0)])
    == "ไป/มา หา"
}

test "other ties go to the narrower top line, and then to the earlier break" {
  expect wrapped("ไปมาหา", 4.0) == (:two_lines, "ไป/มาหา")
  expect tie_winner("ไปมาหา", [("ไป", 4.0), ("มาหา", 2.0), ("ไปมา", 2.0), ("หา", 4.0)]) == "ไปมา/หา"
  expect tie_winner("ไปมาหา", [("ไป", 4.0), ("มาหา", 4.0), ("ไปมา", 4.0), ("หา", 2.0)]) == "ไป/มาหา"
}

test "the best break is given even when one line is enough" {
  layout = wrap(samples.sample_dictionary(), "ไป มา", F64.infinity(), columns)
  expect layout.fit is :one_line and layout.best == Break { line_end: 6, next_start: 7 }
}

test "a bad width or measurement is refused" {
  dictionary = samples.sample_dictionary()
  bad = each(-1.0, 0.0 / 0.0, -F64.infinity())
  expect wrap(dictionary, "ไปมา", bad, columns) fails :bad_width
  bad_line = each("ไปมา", "ไป", "มา")
  expect wrap(dictionary, "ไปมา", 9.0, line => if line == bad_line {
    bad
  } else {
    1.0
  }) fails :bad_measurement
}

// In this font a longer line may be narrower, so nothing about widths can be assumed.
fn erratic(line: Str) -> F64 { F64(line.bytes.sum(byte => Int(byte)) % 11) }

test "a layout is the best that its breaks allow" (
  fragments: List<Fragment>,
  excerpts: List<Excerpt>,
  room: u8,
) {
  text = samples.spell(fragments)
  dictionary = Dictionary.new(samples.excerpt_words(fragments, excerpts).join("\n"))
  limit = F64(room % 12)
  layout = wrap(dictionary, text, limit, erratic)
  expect Segments { breaks: layout.breaks, unknown: layout.unknown } == segment(dictionary, text)

  lines = layout.lines.map(line => text[line.start..line.end])
  expect lines.join("").replace(" ", "") == text.replace(" ", "")
  expect lines.all(line => erratic(line) <= limit) == (layout.fit is not :too_wide)
  expect (layout.fit is :one_line) == (erratic(text.trim()) <= limit)
  expect lines.size == if layout.fit is :one_line or layout.breaks.is_empty() { 1 } else { 2 }

  // min_by takes the first of equals.
  expect layout.best == layout.breaks.min_by(place => rank(text, place))
  if lines.size == 2 and layout.best is some(place) {
    expect lines == [text[..place.line_end].trim(), text[place.next_start..].trim()]
  }
}

// The wider line's width, whether the break has no space, and the top line's width.
fn rank(text: Str, place: Break) -> (F64, Bool, F64) {
  top = erratic(text[..place.line_end].trim())
  bottom = erratic(text[place.next_start..].trim())
  (max(top, bottom), not text[place.line_end..].starts_with(" "), top)
}
