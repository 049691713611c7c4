// Answers that a subtitler wouldn't choose, and that README.md warns of.

import ../src/answers { phrased, phrased_with, segmented, segmented_with }
import ../src/dictionary { Dictionary }
import ../src/samples

test "an added name can be cut when an unlisted word follows it" {
  var dictionary = samples.sample_dictionary("สม\nชา\nยก")
  expect dictionary.add("สมชาย")
  expect segmented_with(dictionary, "สมชายกริ๊ด") == ("สม|ชา|ยก|ริ๊ด", ["ริ๊ด"])
  expect segmented_with(dictionary, "สมชาย กริ๊ด") == ("สมชาย|กริ๊ด", ["กริ๊ด"])
}

test "adding a short name can cut a longer one with no flaw, until that's added too" {
  text = "ฉันอยากเจอชาร์ลีที่โรงเรียน"
  var dictionary = samples.phrase_dictionary()
  expect phrased_with(dictionary, text, 12.0) == (:two_lines, "ฉันอยากเจอ/ชาร์ลีที่โรงเรียน", [:unknown])
  expect segmented_with(dictionary, text).1 == ["ชาร์ลี"]

  expect dictionary.add("ลี")
  expect phrased_with(dictionary, text, 12.0) == (:two_lines, "ฉันอยากเจอชาร์/ลีที่โรงเรียน", [])
  expect segmented_with(dictionary, text).1 == ["ชาร์"]

  expect dictionary.add("ชาร์ลี")
  expect phrased_with(dictionary, text, 12.0) == (:two_lines, "ฉันอยากเจอ/ชาร์ลีที่โรงเรียน", [])
  expect segmented_with(dictionary, text).1 == []
}

test "any spaced dash counts as a change of speaker, and may beat the real one" {
  text = "- ขอ 100 - 200 บาทได้ไหม - ได้"
  expect phrased(text, 20.0) == (:two_lines, "- ขอ 100/- 200 บาทได้ไหม - ได้", [])
  expect segmented(text).1 == []
}

test "two speakers share a line if the reply has no letter, or no space before its dash" {
  text = each("- ไปไหม - ...", "- ไปไหม?- ไป")
  expect phrased(text, 20.0) == (:one_line, text, [])
  expect segmented(text).1 == []
}

test "a listed word keeps a no-break space, and a byte order mark unless that starts the list" {
  dictionary = Dictionary.new("\u{feff}ไป\n\u{feff}มา\nดี\u{a0}")
  expect dictionary.word_count() == 3
  expect segmented_with(dictionary, "ไป มา ดี") == ("ไป|มา|ดี", ["มา", "ดี"])
}

test "a straight quote with spaces around it can be left on the wrong line, unlike a curly one" {
  (text, lines) = each(
    ("เขาบอกว่า \" กลับบ้านกันเถอะ \"", "เขาบอกว่า \"/กลับบ้านกันเถอะ \""),
    ("เขาบอกว่า “ กลับบ้านกันเถอะ ”", "เขาบอกว่า “ กลับ/บ้านกันเถอะ ”"),
  )
  expect phrased(text, 15.0) == (:two_lines, lines, [])
  expect segmented(text).1 == []
}
