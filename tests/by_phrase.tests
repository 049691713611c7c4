// Wrapping by phrase, as an editor sees it.

import ../thaibreak { wrap, wrap_by_phrase }
import ../src/answers { columns, phrased, phrased_with, segmented, shown_lines, wrapped }
import ../src/dictionary { ListProblem }
import ../src/samples

test "a leader stays with the next word if that fits" {
  text = "พวกเราไม่อยากกลับบ้าน"
  expect phrased(text, 18.0) == (:one_line, "พวกเราไม่อยากกลับบ้าน", [])
  expect phrased(text, 12.0) == (:two_lines, "พวกเรา/ไม่อยากกลับบ้าน", [])
  expect phrased(text, 11.0) == (:two_lines, "พวกเราไม่/อยากกลับบ้าน", [:phrase])
  expect phrased(text, 9.0) == (:too_wide, "พวกเราไม่/อยากกลับบ้าน", [:phrase])
}

test "the best-balanced break and `wrap` take no notice of a leader" {
  (dictionary, text) = (samples.phrase_dictionary(), "พวกเราไม่อยากกลับบ้าน")
  balanced = wrap(dictionary, text, 12.0, columns)
  expect shown_lines(text, balanced) == "พวกเราไม่/อยากกลับบ้าน"
  expect wrap_by_phrase(dictionary, text, 12.0, columns).layout.best == balanced.best
}

test "lopsided lines are better than a follower that starts a line" {
  expect phrased("ไปกันนะครับ", 7.0) == (:two_lines, "ไป/กันนะครับ", [:lopsided])
  expect phrased("ไปกันนะครับ", 6.0) == (:two_lines, "ไปกัน/นะครับ", [:phrase])
}

test "a pause wins if it fits and isn't lopsided" {
  text = "ขอบคุณครับ ผมจะกลับบ้านพรุ่งนี้"
  expect phrased(text, 16.0) == (:two_lines, "ขอบคุณครับ/ผมจะกลับบ้านพรุ่งนี้", [])
  expect phrased(text, 12.0) == (:two_lines, "ขอบคุณครับ ผม/จะกลับบ้านพรุ่งนี้", [])
  expect phrased("แม่ ผมอยากกลับบ้าน", 12.0) == (:two_lines, "แม่ ผมอยาก/กลับบ้าน", [])
}

test "only a pause may follow a leader, or come before a follower" {
  expect phrased("ฉันบอกว่าไม่ เธอกลับบ้านเถอะ", 16.0) == (:two_lines, "ฉันบอกว่าไม่/เธอกลับบ้านเถอะ", [])
  expect phrased("ฉันบอกว่าไม่\u{200b}เธอกลับบ้านเถอะ", 16.0)
    == (:two_lines, "ฉันบอกว่าไม่\u{200b}เธอ/กลับบ้านเถอะ", [])
  expect phrased("ฉันชอบมาก ๆ นะเพื่อนรัก", 14.0) == (:two_lines, "ฉันชอบมาก ๆ นะ/เพื่อนรัก", [])
}

test "a number stays with its unit if that fits" {
  text = "ผมมีเงิน 250 บาทในรถคุณ"
  expect phrased(text, 14.0) == (:two_lines, "ผมมีเงิน/250 บาทในรถคุณ", [])
  expect phrased(text, 12.0) == (:two_lines, "ผมมีเงิน 250/บาทในรถคุณ", [:phrase])
}

test "a break keeps as far from an unlisted name as fits, until the name is added" {
  text = "ฉันอยากเจอสุมาลีที่โรงเรียนวันนี้"
  var dictionary = samples.phrase_dictionary()
  unknown = wrap_by_phrase(dictionary, text, 16.0, columns).layout.unknown
  expect unknown.map(span => copy text[span.start..span.end]) == ["สุ", "ลี"]
  expect phrased(text, 16.0) == (:two_lines, "ฉันอยากเจอสุมาลีที่/โรงเรียนวันนี้", [:near_unknown])
  expect phrased(text, 13.0) == (:two_lines, "ฉันอยากเจอสุมา/ลีที่โรงเรียนวันนี้", [:unknown])

  expect dictionary.add("สุมาลี")
  expect phrased_with(dictionary, text, 16.0) == (:two_lines, "ฉันอยากเจอสุมาลี/ที่โรงเรียนวันนี้", [])
}

test "a loanword keeps the vowel that's written before its consonant and ร" {
  (dictionary, text) = (samples.phrase_dictionary("รด"), "ฉันชอบเธรดนี้มาก")
  expect shown_lines(text, wrap(dictionary, text, 8.0, columns)) == "ฉันชอบ/เธรดนี้มาก"
  expect phrased_with(dictionary, text, 8.0) == (:two_lines, "ฉันชอบ/เธรดนี้มาก", [:unknown])
}

test "two speakers get a line each if that fits, even if one line would do" {
  text = "- เธออยากไปเที่ยวทะเลไหม - ไป"
  expect phrased(text, 30.0) == (:two_lines, "- เธออยากไปเที่ยวทะเลไหม/- ไป", [])
  expect wrap(samples.phrase_dictionary(), text, 30.0, columns).fit is :one_line
  expect phrased(text, 21.0) == (:two_lines, "- เธออยากไปเที่ยว/ทะเลไหม - ไป", [:speakers])
  expect phrased("ไปไหน - กลับบ้าน", 30.0) == (:one_line, "ไปไหน - กลับบ้าน", [])
}

const left_to_right = "\u{200e}"
const right_to_left = "\u{200f}"

test "a direction mark before a dash hides no change of speaker, and stays on its line" {
  (first, second) = each((left_to_right, ""), (left_to_right, left_to_right), ("", right_to_left))
  text = "{first}- ไปไหม {second}- ไป"
  expect phrased(text, 30.0) == (:two_lines, "{first}- ไปไหม/{second}- ไป", [])
  expect wrap(samples.phrase_dictionary(), text, 30.0, columns).fit is :one_line
}

test "a direction mark is measured with its line" {
  lines = each("{left_to_right}- ไป/- มา", "- ไป/{right_to_left}- มา")
  expect phrased(lines.replace("/", " "), 5.0) == (:two_lines, lines, [])
  expect phrased(lines.replace("/", " "), 4.0) == (:too_wide, lines, [])
}

test "anything else before the first dash hides the change of speaker" {
  text = each("<i>- ไปไหม - ไป</i>", "{left_to_right} - ไปไหม - ไป", "\u{202a}- ไปไหม - ไป")
  expect phrased(text, 30.0) == (:one_line, text, [])
}

test "a speaker who is cut off gets a line" {
  text = "- ฉันแค่จะ-- - ไม่ต้องพูด"
  expect phrased(text, each(15.0, 30.0)) == (:two_lines, "- ฉันแค่จะ--/- ไม่ต้องพูด", [])

  lines = "{left_to_right}- ฉันแค่จะ—/{left_to_right}- ไม่ต้องพูด"
  expect phrased(lines.replace("/", " "), 30.0) == (:two_lines, lines, [])
}

test "without a first dash, a break between two dashes is allowed but changes no speaker" {
  text = "ฉันแค่จะ-- - ไม่ต้องพูด"
  expect wrapped(text, 10.0) == (:two_lines, "ฉันแค่จะ--/- ไม่ต้องพูด")
  expect phrased(text, 30.0) == (:one_line, text, [])
  expect segmented(text).1 == []
}

test "two speakers share a line in a font where their own lines don't fit" {
  text = "- ไปไหน - มา"
  found = wrap_by_phrase(samples.phrase_dictionary(), text, 5.0, line => {
    if line == "- มา" { 6.0 } else { 5.0 }
  })

  expect found.layout.fit is :one_line
    and shown_lines(text, found.layout) == text
    and found.flaws == []
}

test "refused lists change no answer, and empty ones clear the last pair" {
  text = "พวกเราไม่อยากกลับบ้าน"
  var dictionary = samples.phrase_dictionary()
  expect dictionary.set_phrase_lists("", "นะ\tครับ") fails ListProblem {
    list: :followers,
    problem: :control_character(6),
  }

  for width in [18.0, 12.0, 11.0, 9.0] {
    expect phrased_with(dictionary, text, width) == phrased(text, width)
  }

  dictionary.set_phrase_lists("", "")
  expect phrased_with(dictionary, text, 12.0) == (:two_lines, "พวกเราไม่/อยากกลับบ้าน", [])

  dictionary.set_phrase_lists("สุมาลี", "")
  expect not dictionary.has("สุมาลี")
  expect dictionary.word_count() == samples.sample_dictionary().word_count()
}

test "a leader counts whatever it means, and a name that's spelled like known words can be cut" {
  expect phrased("เธอจะไปหรือไม่ก็บอกฉันด้วย", 12.0) == (:two_lines, "เธอจะไปหรือ/ไม่ก็บอกฉันด้วย", [])
  expect phrased("ฉันอยากเจอน้ำฝนที่โรงเรียน", 12.0) == (:two_lines, "ฉันอยากเจอน้ำ/ฝนที่โรงเรียน", [])
}

test "a subtitle with no break has no flaws" {
  expect phrased("สุวรรณภูมิ", 6.0) == (:too_wide, "สุวรรณภูมิ", [])
  expect phrased(each("", "  "), 0.0) == (:one_line, "", [])
}

test "it refuses a bad width, then malformed text, and then a bad measurement" {
  dictionary = samples.phrase_dictionary()
  bad = each(-1.0, 0.0 / 0.0)
  expect wrap_by_phrase(dictionary, "ไป\nมา", bad, _ => bad) fails :bad_width
  expect wrap_by_phrase(dictionary, "ไป\nมา", 9.0, _ => bad) fails :control_character(6)
  bad_line = each("ไปมา", "ไป", "มา")
  expect wrap_by_phrase(dictionary, "ไปมา", 9.0, line => {
    if line == bad_line { bad } else { 1.0 }
  }) fails :bad_measurement
}
