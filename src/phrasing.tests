import random
import ./answers
import ./samples

// Returns the text with a bar in place of each allowed break that passes the test.
fn marked(dictionary: Dictionary, text: Str, is_marked: fn(Candidate) -> Bool) -> Text {
  parsed = Reading(dictionary, text)
  allowed = breaks.allowed_breaks(parsed)
  splits = allowed.map(_ => Split { top: 1.0, bottom: 1.0, is_at_space: false })
  var places = List<Break>()
  for index, candidate in judge(dictionary, parsed, allowed, splits) {
    if is_marked(candidate) { places.push(allowed[index]) }
  }

  answers.with_bars(text, places)
}

fn speaker_changes(text: Str) -> Text {
  marked(samples.phrase_dictionary(), text, candidate => candidate.changes_speaker)
}

fn paused(text: Str) -> Text {
  marked(samples.phrase_dictionary(), text, candidate => candidate.is_pause)
}

fn flawed(flaw: Flaw, text: Str) -> Text { flawed_with(samples.phrase_dictionary(), flaw, text) }

fn flawed_with(dictionary: Dictionary, flaw: Flaw, text: Str) -> Text {
  marked(dictionary, text, candidate => candidate.flaws.has(flaw))
}

test "the speaker changes at spaces before a dash, if the subtitle starts with one" {
  dash = each("-", "‐", "–", "—", "－", "\u{10ead}")
  space = each(" ", "  ", "\u{200b}", "\u{3000}")
  expect speaker_changes("{space}{dash} ไปไหน{space}-มา {dash} ดี")
    == "{space}{dash} ไปไหน|-มา|{dash} ดี"
}

test "no other dash changes the speaker, or gives a break the speakers flaw" {
  text = each("ไปไหน - มา", "- ไปไหน- มา", "- ไปไหน -", "\"- ไปไหน - มา", "−5 หรือ −10")
  expect speaker_changes(text) == text and flawed(:speakers, text) == text
}

expect flawed(:speakers, "- ไปไหน - กลับ บ้าน") == "- ไป|ไหน - กลับ|บ้าน"

test "direction marks before dashes change nothing about any break" (seed: u64) {
  dictionary = samples.phrase_dictionary()
  parts = ["ไป", "ไม่", "ปิติ", "5", "?", " ", " ", " ", "\u{200b}", "-", "-", "—", "\u{10ead}"]
  var rng = random.new(seed), plain = "", with_marks = ""
  for _ in 0..30 {
    part = parts[rng.below(parts.size)]
    while part is "-" | "—" | "\u{10ead}" and rng.below(2) == 0 {
      with_marks.add(["\u{200e}", "\u{200f}"][rng.below(2)])
    }

    plain.add(part)
    with_marks.add(part)
    expect judged_at(dictionary, with_marks, 1.0, 9.0) == judged_at(dictionary, plain, 1.0, 9.0)
  }
}

test "spaces are a pause unless they're all zero-width" {
  expect paused("ไปมา{each(" ", "\u{2009}", "\u{200b} ", " \u{200b}")}หา") == "ไปมา|หา"
  unseen = "ไป{each("\u{200b}", "\u{200b}\u{200b}")}หา"
  expect paused(unseen) == unseen
}

test "spaces beside a digit, ๆ or a letter of another script are no pause" {
  text = "ไป {each("25", "๒๕", "٢", "ๆ", "OK", "é", "ກ", "中", "𠀀")} มา"
  expect paused(text) == text
}

expect paused("ไป? OK! กรุงเทพฯ (มา) ฯพณฯ ½ ดี") == "ไป? OK!|กรุงเทพฯ|(มา)|ฯพณฯ|½|ดี"
expect paused("cafe\u{301} ดี") == "cafe\u{301}|ดี"

test "a break is flawed at an unrecognized stretch, or else one word away from it" {
  text = "ฉันอยากเจอสุมาลีที่โรงเรียนวันนี้"
  expect flawed(:unknown, text) == "ฉันอยากเจอ|สุ|มา|ลี|ที่โรงเรียนวันนี้"
  expect flawed(:near_unknown, text) == "ฉันอยาก|เจอสุมาลีที่|โรงเรียนวันนี้"
}

test "a space keeps the unknown flaws away" {
  text = "อยากเจอ สุ ที่บ้าน".replace(" ", each(" ", "\u{200b}"))
  expect flawed(each(:unknown, :near_unknown), text) == text
  expect flawed(:near_unknown, "อยาก เจอสุที่ บ้าน") == "อยาก เจอสุที่ บ้าน"
}

// What touches the stretch here isn't a word.
expect flawed(:near_unknown, "เจอ12สุOKที่") == "เจอ12สุOKที่"

test "the edges of an added name have neither unknown flaw, even if it was listed" {
  var dictionary = samples.phrase_dictionary()
  expect not dictionary.add("เจอ")
  text = "อยากเจอสุที่บ้าน กลับบ้านสุเจอกัน"
  expect flawed_with(dictionary, :unknown, text) == "อยากเจอสุ|ที่บ้าน กลับบ้าน|สุเจอกัน"
  expect flawed_with(dictionary, :near_unknown, text) == "อยากเจอสุที่|บ้าน กลับ|บ้านสุเจอกัน"
}

test "a break after a leader or before a follower is flawed, unless it's a pause" {
  expect flawed(:phrase, "ผมจะไม่ไปนะครับแม่") == "ผมจะ|ไม่|ไป|นะ|ครับแม่"
  expect flawed(:phrase, "ไม่ ไป ครับ") == "ไม่ ไป ครับ"
  expect flawed(:phrase, "ไม่\u{200b}ไปกับ Tom ครับ") == "ไม่|ไปกับ|Tom|ครับ"
  expect flawed(:phrase, "ไม่...ไปไม่ๆไป(นะ)") == "ไม่...ไปไม่ๆไป(นะ)"
}

test "only whole words of the reading lead or follow, added names included" {
  var dictionary = Dictionary.new("ไป\nเท่ากับ\nนะโม")
  dictionary.set_phrase_lists("กับ\nสุดา\nOK", "นะ\nสุดา\nOK")
  text = "ไปเท่ากับนะโมสุดาไปOKไป"
  expect flawed_with(dictionary, :phrase, text) == text
  expect dictionary.add("สุดา") and dictionary.add("OK")
  expect flawed_with(dictionary, :phrase, text) == "ไปเท่ากับนะโม|สุดา|ไป|OK|ไป"
}

test "a break between a digit and a Thai letter is flawed" {
  number = each("250", "๒๕๐", "٢", "𝟐")
  expect flawed(:phrase, "มี {number}{each("", " ")}บาท") == "มี {number}|บาท"
  text = "{number} {each("km", "50", "(บาท)", "ฯพณฯ")}"
  expect flawed(:phrase, text) == text
}

// The flaws of a text's breaks, if their lines have these widths.
fn flaws_at(text: Str, top: Width, bottom: Width) -> List<Flaw> {
  judged_at(samples.phrase_dictionary(), text, top, bottom).flat_map(candidate => candidate.flaws)
}

fn judged_at(dictionary: Dictionary, text: Str, top: Width, bottom: Width) -> List<Candidate> {
  parsed = Reading(dictionary, text)
  allowed = breaks.allowed_breaks(parsed)
  splits = allowed.map(_ => Split { top, bottom, is_at_space: false })
  judge(dictionary, parsed, allowed, splits)
}

test "a line may be three times as wide as the other, or more at a change of speaker" {
  expect flaws_at("ไปมา", 2.0, 6.0) == [] and flaws_at("ไปมา", 6.0, 2.0) == []
  expect flaws_at("ไปมา", 0.0, 0.0) == []
  expect flaws_at("ไปมา", 2.0, 6.01) == [:lopsided] and flaws_at("ไป มา", 0.1, 0.0) == [:lopsided]
  expect flaws_at("- ไป - มา", 1.0, 9.0) == []
}

expect flaws_at("กับสุ", 9.0, 1.0) == [:unknown, :phrase, :lopsided]
