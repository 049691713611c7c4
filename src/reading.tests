import random
import ./answers { shown_breaks }
import ./samples { Excerpt, Fragment }

// Shows the pieces with | between them, and unknown ones in angle brackets.
fn shown_pieces(dictionary: Dictionary, text: Str) -> Text {
  Reading(dictionary, text).pieces
    .map(piece => {
      part = text[piece.start..piece.end]
      if piece.kind is :unknown { "<{part}>" } else { "{part}" }
    })
    .join("|")
}

fn sample(text: Str) -> Text { shown_pieces(samples.sample_dictionary(), text) }

expect sample("") == ""
expect sample("วันนี้ฉันจะไปโรงเรียน") == "วันนี้|ฉัน|จะ|ไป|โรงเรียน"

test "the longest word loses if it would strand letters" {
  expect sample("มากลับบ้าน") == "มา|กลับ|บ้าน"  // มาก would leave ลับ.
  expect sample("มากมา") == "มาก|มา"
  expect shown_pieces(Dictionary.new("กข\nกขค\nคง\nงจ\nจฉ"), "กขคงจฉ") == "กข|คง|จฉ"
}

test "ties go to fewer words, and then to the longer first word" {
  expect sample("ไปหามเหสี") == "ไป|หา|มเหสี"
  expect sample("ตากลม") == "ตาก|ลม"
}

const proposal_words = "เขา\nมา\nขอ\nขอน\nที\nแต่งงาน"

test "an added name wins a tie with a longer first word" {
  var dictionary = Dictionary.new(proposal_words)
  expect dictionary.add(each("นที", " นที "))
  expect shown_breaks(dictionary, "เขามาขอนทีแต่งงาน") == "เขา|มา|ขอ|นที|แต่งงาน"
}

test "a name counts as added even if the list had it, but not if it's refused" {
  var dictionary = Dictionary.new("{proposal_words}\nนที")
  expect shown_breaks(dictionary, "เขามาขอนทีแต่งงาน") == "เขา|มา|ขอน|ที|แต่งงาน"

  expect dictionary.add("นที\n") fails :control_character(9)
  expect shown_breaks(dictionary, "เขามาขอนทีแต่งงาน") == "เขา|มา|ขอน|ที|แต่งงาน"

  expect not dictionary.add("นที")
  expect dictionary.word_count() == 7
  expect shown_breaks(dictionary, "เขามาขอนทีแต่งงาน") == "เขา|มา|ขอ|นที|แต่งงาน"
}

test "a reading with fewer words can still cut an added name" {
  var dictionary = Dictionary.new("บ้า\nบ้าน\nกลับ\nลับ")
  expect dictionary.add("นก")
  expect shown_breaks(dictionary, "บ้านกลับ") == "บ้าน|กลับ"
}

test "of two added names, the one with more letters wins, whichever came first" {
  var dictionary = Dictionary.new("หา\nหาก")
  for name in each(["มล", "กมล"], ["กมล", "มล"]) { expect dictionary.add(name) }
  expect shown_breaks(dictionary, "หากมล") == "หา|กมล"
}

test "a word doesn't match if it would cut off a vowel or a mark" {
  expect sample("มากี้") == "มา|<กี้>"
  expect sample("เมา") == "<เมา>"
  expect shown_pieces(Dictionary.new("เ\nก\nา"), "เกา") == "<เกา>"
}

test "unknown letters make one stretch, and other characters aren't unknown" {
  expect sample("ฉันรักณัฐวุฒิมาก") == "ฉัน|รัก|<ณัฐวุฒิ>|มาก"
  expect sample("ซื้อiPhone  ๒๕บาท ฯลฯ") == "ซื้อ|iPhone|  |๒๕|บาท| |ฯลฯ"
  expect sample("ดร.ปิติ") == "ดร.|<ปิติ>"
}

expect shown_pieces(Dictionary.new("New York\nปิติ สุข"), "New York ปิติ สุข") == "New York| |ปิติ สุข"

// A reading, as how many letters it leaves out, how many it has in added names, how many of its
// words count as drawn out, and its steps.
data Candidate { unknown: Int, named: Int, drawn_out: Int, steps: List<(Int, Bool)> }

// Whether the part is the word, and then two or more further copies of its last consonant.
fn is_drawn_out_from(word: Str, part: Str) -> Bool {
  copies = (part.strip_prefix(word) else "").char_list()
  word.char_list().last() is some(last)
    and last is 'ก'..='ฮ'
    and copies.size >= 2
    and copies.all(char => char == last)
}

// Whether the part is one consonant twice, and the text has a third on either side.
fn is_doubled_in_run(before: Str, part: Str, after: Str) -> Bool {
  [first, second] = part.char_list() else return false
  first is 'ก'..='ฮ'
    and first == second
    and (before.ends_with("{first}") or after.starts_with("{first}"))
}

fn letter_count(text: Str) -> Int {
  text.char_list().count(letter => letter is 'ก'..='\u{e4e}' and letter != 'ๆ')
}

// Lists every reading of the text from `at` on. A step is its end, and whether it's a word.
fn all_readings(listed: [Text], added: [Text], text: Str, at: Size) -> List<Candidate> {
  char = text[at..].char_list().first()
    else return [Candidate { unknown: 0, named: 0, drawn_out: 0, steps: [] }]
  known = Set.of(listed + added).keys()
  var readings = List<Candidate>()
  for end in at + 1..=text.size {
    if not text.is_boundary(end) { continue }
    part = text[at..end]
    words = known.filter(word => word == part or is_drawn_out_from(word, part))
    is_known =
      not words.is_empty() and spelling.can_cut(text, at) and spelling.can_end_word(text, at, end)
    is_one_char = end == at + char.utf8_size()
    if not is_known and not is_one_char { continue }

    is_drawn_out =
      is_known and (not known.has(part) or is_doubled_in_run(text[..at], part, text[end..]))

    // Each word that the part can stand for starts readings of its own, and so does none.
    ways: List<Text?> = if is_known { words.map(word => some(word)) } else { [none] }
    for rest in all_readings(listed, added, text, end) {
      var steps = copy rest.steps
      steps.insert(0, (end, is_known))
      for way in ways {
        readings.push(Candidate {
          unknown: rest.unknown + if is_known { 0 } else { letter_count(part) },
          named: rest.named
            + if way is some(word) and added.has(word) { letter_count(word) } else { 0 },
          drawn_out: rest.drawn_out + if is_drawn_out { 1 } else { 0 },
          steps,
        })
      }
    }
  }

  readings
}

// The model takes exponential time, so the text has to be short.
fn expect_best_reading(listed: [Text], added: [Text], text: Str) {
  best = all_readings(listed, added, text, 0).min_by(reading => {
    longest_first = reading.steps.map(((end, _)) => -end)
    (reading.unknown, reading.drawn_out, reading.steps.size, -reading.named, longest_first)
  }) else panic("every text has a reading")

  var expected = List<(Int, Int)>(), start = 0
  for (end, is_known) in best.steps {
    if is_known { expected.push((start, end)) }
    start = end
  }

  var dictionary = Dictionary.new(listed.join("\n"))
  for name in added { _ = dictionary.add(name) }
  pieces = Reading(dictionary, text).pieces
  expect pieces
      .filter(piece => piece.kind is :word)
      .map(piece => (Int(piece.start), Int(piece.end)))
    == expected
  expect pieces.filter(piece => piece.kind is :unknown).sum(piece => piece.end - piece.start)
    == 3 * best.unknown
}

test "the reading is the best of all readings" (
  fragments: List<Fragment>,
  listed: List<Excerpt>,
  added: List<Excerpt>,
) {
  short = fragments.first_items(10)
  expect_best_reading(
    samples.excerpt_words(short, listed),
    samples.excerpt_words(short, added),
    samples.spell(short),
  )
}

// Generated words seldom tie, so this lists every run of one or two parts. The parts differ in how
// many of their bytes and characters are Thai letters.
test "a tie goes to the most Thai letters in added names, whichever two words are added" {
  parts =
    each(["ก", "มา", "ล", "ดี", "น"], ["ก", "abcd", "มา", "๑๒๓", "ล"], ["ดี", "ก", "ๆ", "é", "น"])
  var listed = List<Text>()
  for start in 0..parts.size {
    for end in start + 1..=min(start + 2, parts.size) { listed.push(parts[start..end].join("")) }
  }

  expect_best_reading(listed, [each(listed), each(listed)], parts.join(""))
}

// The fragments seldom come three times running, so this makes texts that are mostly runs.
fn compare_random_runs(edit rng: random.Rng) {
  tokens = ["ก", "ก", "ก", "ล", "ล", "า", "เ", "\u{e4c}", "!"]
  var letters = List<Text>()
  while letters.size < 9 {
    letters.grow_by(1 + rng.below(5), tokens[rng.below(tokens.size)])
  }

  letters.truncate(9)

  var listed = List<Text>(), added = List<Text>()
  for _ in 0..rng.below(7) {
    word = letters[rng.below(letters.size)..].first_items(1 + rng.below(4)).join("")
    if rng.below(3) == 0 { added.push(word) } else { listed.push(word) }
  }

  expect_best_reading(listed, added, letters.join(""))
}

test "the reading is the best of all readings, where letters are repeated" (seed: u64) {
  var rng = random.new(seed)
  for _ in 0..10 { compare_random_runs(edit rng) }
}

test "a drawn-out name settles a tie with its own letters, and not with its copies" {
  text = "ขอนลมมมม"
  var dictionary = Dictionary.new("ขอ\nขอน\nลม")
  expect dictionary.add("นลม")
  expect shown_pieces(dictionary, text) == "ขอ|นลมมมม"

  // Each reading now has three letters in a name, so the longer first word wins.
  expect not dictionary.add("ขอน")
  expect shown_pieces(dictionary, text) == "ขอน|ลมมมม"
}

test "a listed shout isn't counted as drawn out, but has the letters of a name that it draws out" {
  expect shown_pieces(Dictionary.new("เธอ\nออก\nลม\nกลม\nเธอออ"), "เธอออกลม") == "เธอออ|กลม"

  var dictionary = Dictionary.new("ขอ\nขอน\nลมมม\nนลมมม")
  expect shown_pieces(dictionary, "ขอนลมมม") == "ขอน|ลมมม"
  expect dictionary.add("นลม")
  expect shown_pieces(dictionary, "ขอนลมมม") == "ขอ|นลมมม"
}
