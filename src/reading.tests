import ./samples { Excerpt, Fragment }

// Shows the pieces with | between them, and unknown ones in angle brackets.
fn shown(dictionary: Dictionary, text: Str) -> Text {
  Reading(dictionary, text).pieces
    .map(piece => {
      part = text[piece.start..piece.end]
      if piece.kind is :unknown { "<{part}>" } else { "{part}" }
    })
    .join("|")
}

fn sample(text: Str) -> Text { shown(samples.sample_dictionary(), text) }

expect sample("") == ""
expect sample("วันนี้ฉันจะไปโรงเรียน") == "วันนี้|ฉัน|จะ|ไป|โรงเรียน"

test "the longest word loses if it would strand letters" {
  expect sample("มากลับบ้าน") == "มา|กลับ|บ้าน"  // มาก would leave ลับ.
  expect sample("มากมา") == "มาก|มา"
  expect shown(Dictionary.new("กข\nกขค\nคง\nงจ\nจฉ"), "กขคงจฉ") == "กข|คง|จฉ"
}

test "ties go to fewer words, and then to the longer first word" {
  expect sample("ไปหามเหสี") == "ไป|หา|มเหสี"
  expect sample("ตากลม") == "ตาก|ลม"
}

test "a word doesn't match if it would cut off a vowel or a mark" {
  expect sample("มากี้") == "มา|<กี้>"
  expect sample("เมา") == "<เมา>"
  expect shown(Dictionary.new("เ\nก\nา"), "เกา") == "<เกา>"
}

test "unknown letters make one stretch, and other characters aren't unknown" {
  expect sample("ฉันรักณัฐวุฒิมาก") == "ฉัน|รัก|<ณัฐวุฒิ>|มาก"
  expect sample("ซื้อiPhone  ๒๕บาท ฯลฯ") == "ซื้อ|iPhone|  |๒๕|บาท| |ฯลฯ"
  expect sample("ดร.ปิติ") == "ดร.|<ปิติ>"
}

expect shown(Dictionary.new("New York\nปิติ สุข"), "New York ปิติ สุข") == "New York| |ปิติ สุข"

// A reading, as how many letters it leaves out, how many it has in added names, and its steps.
data Candidate { unknown: Int, named: Int, steps: List<(Int, Bool)> }

// Lists every reading of the text from `at` on. A step is its end, and whether it's a word.
fn all_readings(listed: [Text], added: [Text], text: Str, at: Size) -> List<Candidate> {
  char = text[at..].char_list().first() else return [Candidate { unknown: 0, named: 0, steps: [] }]
  var readings = List<Candidate>()
  for end in at + 1..=text.size {
    if not text.is_boundary(end) { continue }
    part = text[at..end]
    is_added = added.any(name => name == part)
    is_known = (is_added or listed.any(word => word == part))
      and spelling.can_cut(text, at)
      and spelling.can_end_word(text, at, end)
    is_one_char = end == at + char.utf8_size()
    if not is_known and not is_one_char { continue }

    letters = part.char_list().count(letter => letter is 'ก'..='\u{e4e}' and letter != 'ๆ')
    unknown = if is_known { 0 } else { letters }
    named = if is_known and is_added { letters } else { 0 }
    for rest in all_readings(listed, added, text, end) {
      var steps = copy rest.steps
      steps.insert(0, (end, is_known))
      readings.push(Candidate { unknown: unknown + rest.unknown, named: named + rest.named, steps })
    }
  }

  readings
}

// The model takes exponential time, so the text has to be short.
fn expect_best_reading(listed: [Text], added: [Text], text: Str) {
  best = all_readings(listed, added, text, 0).min_by(reading => {
    (reading.unknown, reading.steps.size, -reading.named, reading.steps.map(((end, _)) => -end))
  }) else panic("every text has a reading")

  var expected = List<(Int, Int)>(), start = 0
  for (end, is_known) in best.steps {
    if is_known { expected.push((start, end)) }
    start = end
  }

  var dictionary = Dictionary.new(listed.join("\n"))
  for name in added { _ = dictionary.add(name) }
  pieces = Reading(dictionary, text).pieces
  expect pieces
      .filter(piece => piece.kind is :word)
      .map(piece => (Int(piece.start), Int(piece.end)))
    == expected
  expect pieces.filter(piece => piece.kind is :unknown).sum(piece => piece.end - piece.start)
    == 3 * best.unknown
}

test "the reading is the best of all readings" (
  fragments: List<Fragment>,
  listed: List<Excerpt>,
  added: List<Excerpt>,
) {
  short = fragments.first_items(10)
  expect_best_reading(
    samples.excerpt_words(short, listed),
    samples.excerpt_words(short, added),
    samples.spell(short),
  )
}

// Drawn words seldom tie, so this lists every run of one or two parts. The parts differ in how many
// of their bytes and characters are Thai letters.
test "a tie goes to the most Thai letters in added names, whichever two words are added" {
  parts =
    each(["ก", "มา", "ล", "ดี", "น"], ["ก", "abcd", "มา", "๑๒๓", "ล"], ["ดี", "ก", "ๆ", "é", "น"])
  var listed = List<Text>()
  for start in 0..parts.size {
    for end in start + 1..=min(start + 2, parts.size) { listed.push(parts[start..end].join("")) }
  }

  expect_best_reading(listed, [each(listed), each(listed)], parts.join(""))
}
