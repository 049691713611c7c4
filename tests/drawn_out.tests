// Words that are drawn out, as an editor sees them.

import ../src/answers { phrased, phrased_with, segmented, segmented_with, wrapped, wrapped_with }
import ../src/dictionary { Dictionary }
import ../src/samples

test "a word is one with any number of further copies, from two up" {
  word = "อร่อย" + "ย".repeat(each(2, 3, 4, 1000))
  expect segmented("{word}มาก") == ("{word}|มาก", [])
  expect segmented("หิววว") == ("หิววว", [])
}

test "the breaks beside a drawn-out word are those beside any word" {
  expect segmented("ช่วยยยด้วยยยย") == ("ช่วยยย|ด้วยยยย", [])
  expect segmented("หิววว!ไปกินข้าว") == ("หิววว!|ไป|กิน|ข้าว", [])
  expect segmented("มากกกๆเลย") == ("มากกกๆ|เลย", [])
  expect segmented("ณัฐวุฒิหิวววณัฐวุฒิ") == ("ณัฐวุฒิ|หิววว|ณัฐวุฒิ", ["ณัฐวุฒิ", "ณัฐวุฒิ"])
}

test "lines keep every copy, and are measured with them" {
  expect wrapped("อาหารอร่อยยยยยย", 9.0) == (:two_lines, "อาหาร/อร่อยยยยยย")
  expect wrapped("อาหารอร่อยยยยยย", 8.0) == (:too_wide, "อาหาร/อร่อยยยยยย")
  expect wrapped("อร่อยยยย", 5.0) == (:too_wide, "อร่อยยยย")
  expect wrapped_with(samples.phrase_dictionary(), "ผมกลับบ้านครับบบบ", 10.0)
    == (:two_lines, "ผมกลับบ้าน/ครับบบบ")
}

test "wrapping by phrase keeps and measures every copy too" {
  expect phrased("อาหารอร่อยยยยยย", 9.0) == (:two_lines, "อาหาร/อร่อยยยยยย", [])
  expect phrased("อาหารอร่อยยยยยย", 8.0) == (:too_wide, "อาหาร/อร่อยยยยยย", [])
  expect phrased("อร่อยยยย", 5.0) == (:too_wide, "อร่อยยยย", [])
}

test "a drawn-out follower or leader still is one" {
  expect phrased("ผมกลับบ้านครับบบบ", 10.0) == (:two_lines, "ผมกลับ/บ้านครับบบบ", [])
  expect phrased("ผมกลับบ้านครับบบบ", 8.0) == (:two_lines, "ผมกลับบ้าน/ครับบบบ", [:phrase])
  expect phrased("ไปกับบบเพื่อนรัก", 10.0) == (:two_lines, "ไป/กับบบเพื่อนรัก", [:lopsided])
  expect phrased("ไปกับบบเพื่อนรัก", 9.0) == (:two_lines, "ไปกับบบ/เพื่อนรัก", [:phrase])
}

test "a drawn-out follower still is one after another length of it is added" {
  var dictionary = samples.phrase_dictionary()
  expect dictionary.add(each("ครับบ", "ครับบบ", "ครับบบบ"))
  expect phrased_with(dictionary, "ผมกลับบ้านครับบบบ", 8.0)
    == (:two_lines, "ผมกลับบ้าน/ครับบบบ", [:phrase])
}

test "a word doesn't count as a follower that it only starts with, or that isn't known" {
  var dictionary = Dictionary.new("บ้าน\nครับ\nครับผม")
  dictionary.set_phrase_lists("", "ครับ\nครับผมม")
  expect phrased_with(dictionary, "บ้านครับผมมมม", 8.0) == (:two_lines, "บ้าน/ครับผมมมม", [])
}

test "a drawn-out name has an added name's edges" {
  var dictionary = samples.phrase_dictionary()
  expect dictionary.add("สมชาย")
  expect phrased_with(dictionary, "สมชายยยณัฐวุฒิมา", 8.0) == (:two_lines, "สมชายยย/ณัฐวุฒิมา", [])
  expect segmented_with(dictionary, "สมชายยยณัฐวุฒิมา").1 == ["ณัฐวุฒิ"]
  expect phrased_with(dictionary, "มาณัฐวุฒิสมชายยย", 8.0) == (:two_lines, "มาณัฐวุฒิ/สมชายยย", [])
  expect phrased("อร่อยยยณัฐวุฒิมา", 7.0) == (:two_lines, "อร่อยยย/ณัฐวุฒิมา", [:unknown])
}

test "an added name can be drawn out, and that form doesn't join the dictionary" {
  var dictionary = samples.sample_dictionary()
  count = dictionary.word_count()
  expect segmented_with(dictionary, "สมชายยยมานี่") == ("สมชายยย|มา|นี่", ["สมชายยย"])

  expect dictionary.add("สมชาย")
  expect segmented_with(dictionary, "สมชายยยมานี่") == ("สมชายยย|มา|นี่", [])
  expect not dictionary.has("สมชายยย") and dictionary.word_count() == count + 1
}

test "one copy, copies after a space, vowels, tone marks and unknown words aren't drawn out" {
  expect segmented("อร่อยยมาก") == ("อร่อยยมาก", ["ย"])
  expect segmented("อร่อย ยยย") == ("อร่อย|ยยย", ["ยยย"])
  whole = each("มาาา", "โอ๊ยยยย", "ไม่\u{e48}\u{e48}")
  expect segmented(whole) == (whole, [whole])
}

test "the next word keeps its own first letter" {
  expect segmented("มากกกกลับบ้าน") == ("มากกก|กลับ|บ้าน", [])
  expect segmented("รออออออก") == ("รออออ|ออก", [])
  expect segmented("ขอออกไปหาณัฐวุฒิ") == ("ขอ|ออก|ไป|หา|ณัฐวุฒิ", ["ณัฐวุฒิ"])
}

test "a consonant with a vowel or a mark of its own isn't one of the copies" {
  expect segmented("อร่อยยยยาย") == ("อร่อยยย|ยาย", [])
  expect segmented("มากกกกู") == ("มากกก|กู", ["กู"])
  expect segmented("อร่อยยยาย").1 == ["ย"]
}

test "known words win over a drawn-out one, unless one of them is doubled in a longer run" {
  expect segmented("ขอออกไป") == ("ขอ|ออก|ไป", [])
  expect segmented("เธอออกลม") == ("เธอ|ออก|ลม", [])

  dictionary = Dictionary.new("ยัง\nงง\nหิว")
  expect segmented_with(dictionary, "ยังงง") == ("ยังงง", [])
  expect segmented_with(dictionary, "ยังงงง") == ("ยังงงง", [])
  expect segmented_with(dictionary, "ยังงงหิววว") == ("ยังงง|หิววว", [])
}

test "plain words aren't read as drawn out because of a name or a shout elsewhere" {
  text = "เธอออกลมกับณัฐวุฒิ"
  expect segmented(text) == ("เธอ|ออก|ลม|กับ|ณัฐวุฒิ", ["ณัฐวุฒิ"])
  expect wrapped(text, 10.0) == (:two_lines, "เธอออก/ลมกับณัฐวุฒิ")
  expect phrased(text, 10.0) == (:two_lines, "เธอออก/ลมกับณัฐวุฒิ", [])
  expect segmented("เธอออกลม หิววว") == ("เธอ|ออก|ลม|หิววว", [])
}

// A real word list has these.
const doubled_words = "กก\nงง\nออ"

test "a shout stays whole though its copies spell listed words" {
  (dictionary, text) = (samples.phrase_dictionary(doubled_words), "รักมากกกก")
  expect segmented_with(dictionary, text) == ("รัก|มากกกก", [])
  expect wrapped_with(dictionary, text, 4.0) == (:too_wide, "รัก/มากกกก")
  expect phrased_with(dictionary, text, 4.0) == (:too_wide, "รัก/มากกกก", [])
  for shout in ["มากกก", "จริงงง", "รอออ"] {
    expect segmented_with(dictionary, shout) == (shout, [])
  }
}

test "a doubled consonant is still a word where no shout accounts for it" {
  marked = each("ฉัน|งง|มาก", "งง|งาน", "เธอ|ออก|ลม")
  dictionary = samples.sample_dictionary(doubled_words)
  expect segmented_with(dictionary, marked.replace("|", "")) == (marked, [])
}

test "a doubled consonant counts as drawn out if the other copy comes after it" {
  dictionary = samples.sample_dictionary("กก\nกรอ\nกว่า")
  expect segmented_with(dictionary, "มากกกรอ") == ("มากกก|รอ", [])  // It isn't มา|กก|กรอ.
}

test "adding a name doesn't cut a shout elsewhere" {
  var dictionary = samples.sample_dictionary("กก\nกรอ\nกว่า")
  text = "ซาสึเกะรักมากกกก"
  expect segmented_with(dictionary, text) == ("ซาสึเกะ|รัก|มากกกก", ["ซาสึเกะ"])
  expect dictionary.add("ซาสึเกะ")
  expect segmented_with(dictionary, text) == ("ซาสึเกะ|รัก|มากกกก", [])
}

// The owner accepts these three costs.
test "a shout can take a doubled word, or the first letters of the next word" {
  expect segmented_with(samples.sample_dictionary(doubled_words), "ยังงงอยู่") == ("ยังงง|อยู่", [])

  dictionary = samples.sample_dictionary("กก\nกรอ\nกว่า")
  expect segmented_with(dictionary, "ดีมากกกกว่าเธอ") == ("ดี|มากกกก|ว่า|เธอ", [])
  expect segmented_with(dictionary, "ซื้อออนไลน์") == ("ซื้อออ|นไลน์", ["นไลน์"])
}

test "every sample word that ends in a consonant can be drawn out, before every other word" {
  (dictionary, words) = (samples.sample_dictionary(), samples.sample_word_list())
  for word in words {
    last = word.last_bytes(3)
    if not samples.alphabet.contains(last) { continue }

    drawn_out = word + last + last
    for next in words {
      expected = match (last, next[..]) {
        ("อ", "กลม") => "{word}|ออก|ลม"  // These are known words alone.
        // The longer word wins a tie.
        ("ก", "กลม") | ("ห", "หมา") => "{drawn_out}{last}|{next[3..]}"
        else => "{drawn_out}|{next}"
      }

      expect segmented_with(dictionary, drawn_out + next) == (expected, [])
    }
  }
}

test "no sample word is cut when it's shouted, though its last consonant is listed doubled" {
  doubled = samples.alphabet.char_list().map(letter => "{letter}{letter}")
  dictionary = samples.sample_dictionary(doubled.join("\n"))
  for word in samples.sample_word_list() {
    last = word.last_bytes(3)
    if not samples.alphabet.contains(last) { continue }

    for copies in 2..=7 {
      shout = word + last.repeat(copies)
      expect segmented_with(dictionary, shout) == (shout, [])
    }
  }
}

test "a phrase is read the same way, whatever comes after the next space" {
  dictionary = samples.sample_dictionary(each("", doubled_words))
  other = each("ไป", "ณัฐวุฒิ", "หิววว")
  parts = ["เธอ", "ออก", "ลม", "มาก", "กลม", "ยัง", "งาน", "กก", "งง", "ออ"]
  for first in parts {
    for second in parts {
      for third in parts {
        phrase = "{first}{second}{third}"
        (alone, _) = segmented_with(dictionary, phrase)
        expect segmented_with(dictionary, "{phrase} {other}").0 == "{alone}|{other}"
      }
    }
  }
}
