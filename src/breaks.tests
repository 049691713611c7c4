import ./answers { segmented, segmented_with, shown_breaks }
import ./dictionary { Dictionary }
import ./samples

fn sample(text: Str) -> Text { shown_breaks(samples.sample_dictionary(), text) }

expect sample("ฉันรักณัฐวุฒิมาก") == "ฉัน|รัก|ณัฐวุฒิ|มาก"

test "a run of spaces is one break, except at either end" {
  expect sample(" ไป  มา\u{200b}ดู ") == " ไป|มา|ดู "
  blank = each("", " ", "   ")
  expect sample(blank) == blank
}

test "a space of any width is a break" {
  space = each("\u{2000}", "\u{2003}", "\u{2009}", "\u{200a}", "\u{205f}", "\u{3000}")
  expect sample("ไป{space}มา") == "ไป|มา"
}

test "a no-break space or a word joiner holds words together" {
  text = each("ไป\u{a0}มา", "ไป\u{2007}มา", "ไป\u{202f}มา", "ไป\u{2060}มา")
  expect sample(text) == text
}

test "a space doesn't let a vowel or a mark be cut off" {
  text = each("เ มา", "ก า", "มา \u{e48}", "ไป \u{301}")
  expect sample(text) == text
}

test "a tone mark that's typed too early doesn't let the vowel before it be cut off" {
  text = each("เ\u{e49}มา", "เ\u{e49} มา")
  expect sample(text) == text
}

test "signs and punctuation stay with their words" {
  expect sample("เด็กๆเล่น") == "เด็กๆ|เล่น"
  expect sample("เด็ก ๆ เล่น") == "เด็ก ๆ|เล่น"
  expect sample("แมว หมา ฯลฯ มา") == "แมว|หมา ฯลฯ|มา"
  expect sample("ไป(บ้าน)ไหม ?") == "ไป|(บ้าน)|ไหม ?"
  expect sample("บอกว่า \"ไป\" สิ") == "บอก|ว่า|\"ไป\"|สิ"
  expect sample("ฉัน...ไม่รู้") == "ฉัน...|ไม่|รู้"
  expect sample("- ไปไหน - ตลาด") == "- ไป|ไหน|- ตลาด"
  expect sample("ไป-กลับ") == "ไป-กลับ"
  expect sample("ปีพ.ศ.๒๕๗๐") == "ปีพ.ศ.๒๕๗๐"
}

test "a line may start with ฯพณฯ wherever it may with a word, whichever parts of it are listed" {
  parts = ["", "ฯ", "พ", "ณ", "ฯพ", "พณ", "ณฯ", "ฯพณ", "พณฯ", "ฯพณฯ"]
  before = each(
    "",
    "ไป",
    "ไป ",
    "ปิติ",
    "ฮ",
    "ไปๆ",
    "ไปฯ",
    "ไปฯลฯ",
    "ไป...",
    "OK",
    "ไป(",
    "ไป-",
    "ไป\"",
    "♪ ",
  )
  after = each("", "ไป", " ไป", "ปิติ")
  expected = shown_breaks(Dictionary.new("ไป\nท่าน"), "{before}ท่าน{after}").replace("ท่าน", "ฯพณฯ")
  for first in parts {
    for second in parts {
      expect shown_breaks(Dictionary.new("ไป\n{first}\n{second}"), "{before}ฯพณฯ{after}")
        == expected
    }
  }
}

test "a stray vowel that's written first stays with ฯพณฯ" {
  dictionary = Dictionary.new(each("ไป", "ไป\nฯพณฯ", "ไป\nพ\nณ"))
  expect shown_breaks(dictionary, "ไปเฯพณฯปิติ") == "ไป|เฯพณฯ|ปิติ"
}

test "neither ฯลฯ nor ฯพณฯ is split where they share a ฯ" {
  text = each("ไปฯลฯพณฯ", "ฯพณฯพณฯ", "ฯพณฯลฯ")
  expect shown_breaks(Dictionary.new(each("ไป", "ไป\nฯพณฯ", "ไป\nพ\nณ")), text) == text
}

test "the first ฯ of ฯพณฯ stays with a word that it ends" {
  expect segmented("ไปกรุงเทพฯพณฯมา") == ("ไป|กรุงเทพฯพณฯ|มา", ["พณ"])
}

test "any ฯ but the first of ฯพณฯ stays with the word before it" {
  marked = each("ไป|กรุงเทพฯ|กัน", "เรียนฯ|พณ|ท่าน", "เรียนฯ|พบฯ|ท่าน", "ไป|กรุงเทพฯ|ฯพณฯฯ|มา")
  expect sample(marked.replace("|", "")) == marked
}

test "no line holds only punctuation or symbols" {
  expect sample("...ไปมา") == "...ไป|มา"
  expect sample("♪ ไปมา ♪") == "♪ ไป|มา ♪"
  expect sample("♪ ♪") == "♪ ♪"
  expect segmented("ไปมา ½") == ("ไป|มา ½", [])
}

test "a number or a Latin word is enough for a line" {
  expect sample("ไป 555") == "ไป|555"
  expect sample("OK ไป") == "OK|ไป"
}

// Shows the breaks around a sign that's between two words, first without spaces and then with them.
fn around(sign: Char) -> (Text, Text) {
  (sample("ไป{sign}มา").replace("{sign}", "_"), sample("ไป {sign} มา").replace("{sign}", "_"))
}

test "no line starts with closing punctuation, or with a sign that follows a word" {
  for sign in "ๆฯ๚๛.,!?:;…%)]}”’»›」\u{301}\u{903}\u{20dd}".chars {
    expect around(sign) == ("ไป_|มา", "ไป _|มา")
  }
}

test "no line ends with an opening bracket or quote" {
  for sign in "([\{“‘«‹「".chars { expect around(sign) == ("ไป|_มา", "ไป|_ มา") }
}

test "a dash holds on to both neighbors, and to the next word across a space" {
  for sign in "-\u{2010}\u{2011}–—".chars { expect around(sign) == ("ไป_มา", "ไป|_ มา") }
}

test "spaces between two dashes are a break" {
  marked = each(
    "จะ--|- ไม่",
    "ไป\u{10ead}|—มา",
    "ไป?-|-- มา",
    "no-|-5",
    "ไป\u{200e}-|\u{200f}- มา",
    "ไป-|- - มา",
  )
  expect sample(marked.replace("|", each(" ", "  ", "\u{200b}"))) == marked
}

expect sample("- ฉันแค่จะ-- - ไม่ต้องพูด") == "- ฉัน|แค่|จะ--|- ไม่|ต้อง|พูด"

test "there's no break after dashes that stand alone, after a space or at the start" {
  alone = each("-", "--", "—\u{10ead}", "\u{200e}-", "\u{200e}\u{200f}-\u{200e}-")
  expect sample("ไป{each(" ", "\u{200b}", "\u{3000}")}{alone} - มา") == "ไป|{alone} - มา"
  expect sample("{alone} - มา") == "{alone} - มา"
}

test "a dash after a no-break space doesn't stand alone" {
  expect segmented("ไป\u{a0}- - มา") == ("ไป\u{a0}-|- มา", [])
}

test "a break after a dash needs spaces, another dash, and a letter or a digit on each line" {
  expect sample("ฉันแค่จะ-- ไม่") == "ฉัน|แค่|จะ-- ไม่"
  text = each("ไป---มา", "ไป-- \u{200e}มา", "ไป-- −5", "ไป-- -", "ไป-- - ...", "...-- - ไป")
  expect sample(text) == text
}

test "a straight quote or a symbol holds on to both neighbors, but not across a space" {
  for sign in "\"'/&+฿♪😀".chars { expect around(sign) == ("ไป_มา", "ไป|_|มา") }
}

test "an emoji that ends in a variation selector or a keycap holds on like any other" {
  emoji = each("❤\u{fe0f}", "☺\u{fe0e}", "#\u{fe0f}\u{20e3}")
  expect sample("รัก{emoji}มาก") == "รัก{emoji}มาก"
  expect sample("รัก {emoji} มาก") == "รัก|{emoji}|มาก"
}

test "a variation selector never starts a line" {
  text = each("รัก\u{fe0f}", "รัก \u{fe0f}")
  expect sample(text) == text
}

test "a letter or a digit of any script may end or start a line" {
  for sign in "aÉ日7๗".chars { expect around(sign) == ("ไป|_|มา", "ไป|_|มา") }
}

// The parts of a subtitle, and whether each is enough for a line.
table Part    | typed: Str  | is_enough: Bool {
  word        | "ไป"        | true
  unlisted    | "ปิติ"        | true
  latin       | "É"         | true
  han         | "日"        | true
  digit       | "7"         | true
  thai_digit  | "๗"         | true
  dots        | "..."       | false
  listed_sign | "!?"        | false
  note        | "♪"         | false
  emoji       | "❤\u{fe0f}" | false
  baht        | "฿"         | false
  dash        | "-"         | false
  opener      | "("         | false
  closer      | ")"         | false
  repeat      | "ๆ"         | false
  short_form  | "ฯ"         | false
  space       | " "         | false
  no_break    | "\u{a0}"    | false
}

test "a break is withheld exactly when a line would hold no letter or digit" (parts: List<Part>) {
  dictionary = Dictionary.new("ไป\n!?")
  text = parts.map(part => part.typed).join("")
  var enough = List<Int>(), at = 0
  for part in parts {
    if part.is_enough { enough.push(at) }
    at += part.typed.size
  }

  // With a digit at each end, the same text has every break that its neighbors allow.
  expected = allowed_breaks(Reading(dictionary, "1 {text} 1"))
    .map(place => (place.line_end - 2, place.next_start - 2))
    .filter(((end, start)) => enough.any(held => held < end) and enough.any(held => held >= start))
  found = allowed_breaks(Reading(dictionary, text))
  expect found.map(place => (Int(place.line_end), Int(place.next_start))) == expected
}

test "other scripts and numbers only break at spaces" {
  expect sample("ซื้อiPhone 15 Pro1,250.50บาท") == "ซื้อ|iPhone|15|Pro1,250.50|บาท"
  expect sample("ครอบครัว 👨\u{200d}👩\u{200d}👧 เรา") == "ครอบครัว|👨\u{200d}👩\u{200d}👧|เรา"
  expect shown_breaks(Dictionary.new("cat\n๒"), "cats ๒๕") == "cats|๒๕"
}

test "a known word isn't cut out of an unknown syllable" {
  // Each pair is an unlisted word, and a listed one that's spelled like a part of it.
  (text, known) = each(
    ("สมอง", "มอง"),
    ("ตาม", "ตา"),
    ("เปล่า", "ล่า"),
    ("เหมือน", "มือ"),
    ("ไปรษณีย์", "ไป"),
    ("ตรอก", "อก"),
    ("มะม่วง", "วง"),
    ("เสียง", "เสีย"),
    ("สำหรับ", "รับ"),
    ("ดีกว่า", "ว่า"),
    ("เคยชิน", "เค"),
    ("กิจกรรม", "รม"),
    ("กิจกรรม", "กิจก"),
    ("อังกฤษ", "ฤษ"),
    ("ก็อปปี้", "ก็"),
  )
  expect shown_breaks(Dictionary.new(known), text) == text
}

test "an unlisted word keeps the vowel that's written before its two consonants" {
  text = each("แมลง", "แถลง", "เสมือน", "เหมือง")
  expect sample(text) == text
}

test "any consonant and ร may share a vowel, unless known words on both sides settle it" {
  vowel = each("เ", "แ", "โ", "ใ", "ไ")
  for consonant in samples.alphabet.chars {
    start = "{vowel}{consonant}"
    text = "{start}รด"
    expect shown_breaks(Dictionary.new("รด"), text) == text
      and shown_breaks(Dictionary.new(start), text) == text
    expect shown_breaks(Dictionary.new("{start}\nรด"), text) == "{start}|รด"
  }
}

test "that costs the break before an unlisted ระบบ, but only after a vowel that's written first" {
  marked = each("อยู่|ในระบบ", "อยู่|ใน|รถ", "อยู่|บน|ระบบ", "ฮานอย|รัก")
  expect sample(marked.replace("|", "")) == marked
}

test "it also costs the break in ในรถ before an unlisted name, until that's added" {
  text = "อยู่ในรถณัฐวุฒิ"
  var dictionary = samples.sample_dictionary()
  expect segmented_with(dictionary, text) == ("อยู่|ในรถ|ณัฐวุฒิ", ["ณัฐวุฒิ"])
  expect dictionary.add("ณัฐวุฒิ")
  expect segmented_with(dictionary, text) == ("อยู่|ใน|รถ|ณัฐวุฒิ", [])
}

test "an unlisted word keeps the end of a vowel that starts with เ" {
  (text, known) = each(("เยอะ", "เย"), ("เสบียง", "ยง"))
  expect shown_breaks(Dictionary.new(known), text) == text
}

test "two words that can't share a vowel are parted, whatever follows them" {
  marked = each("ไป|รับ|ปิติ", "ไป|ร้าน|ปิติ", "ไป|หา|ปิติ", "ทะเล|สวย|ฮานอย")
  expect sample(marked.replace("|", "")) == marked
}

test "a doubtful place between two words is a break unless either touches an unknown stretch" {
  expect sample("ไปรอปิติ") == "ไปรอ|ปิติ"
  expect sample("ปิติไม่อยู่") == "ปิติ|ไม่อยู่"
  expect sample("ปิติ ไปรอ ปิติ") == "ปิติ|ไป|รอ|ปิติ"
  expect sample("ปิติจะไปรอที่ฮานอย") == "ปิติ|จะ|ไป|รอ|ที่|ฮานอย"

  // นข and อง are real words, and using them leaves the fewest letters unknown.
  expect shown_breaks(Dictionary.new("นข\nอง\nของ"), "เทิร์นของ").ends_with("ของ")
}

test "an unlisted word isn't parted before the ย of its sara ia" {
  (text, known) =
    each(("เกรียง", "เก\nรี\nยง"), ("เกรียง", "เกรี"), ("เกรียง", "ยง"), ("เหมียว", "มี\nยว"))
  expect shown_breaks(Dictionary.new(known), text) == text
}

test "three listed words that are spelled like one vowel stay whole" {
  expect segmented_with(Dictionary.new("หันเห\nมี\nยศ"), "หันเหมียศ") == ("หันเหมียศ", ["มี"])
}

expect sample("ไปลองออก") == "ไป|ลอง|ออก"
expect sample("รักวิชัย") == "รัก|วิชัย"

test "the edge of an unknown stretch is a break if nothing casts doubt on it" {
  (known, marked) = each(
    ("มา", "มา|ฮานอย"),
    ("มา", "ฮานอย|มา"),
    ("มา", "มา|นก|มา"),
    ("มา", "มา|อร"),
    ("นก", "นก|ลี"),  // นก is listed, so its ก is known to end a syllable.
  )
  expect shown_breaks(Dictionary.new(known), marked.replace("|", "")) == marked
}

test "a space is a break beside an unknown stretch, even a doubtful one" {
  expect sample("ฮานอย ปิติ ฮ มา อร") == "ฮานอย|ปิติ|ฮ|มา|อร"
}

test "a lone consonant stays with both of its neighbors" {
  text = each("มาฮมา", "มาม่มา", "มาม๋มา")
  expect shown_breaks(Dictionary.new("มา"), text) == text
}

expect sample("ก็ออก") == "ก็|ออก"
expect shown_breaks(Dictionary.new("ก็"), "ก็อู๊ด") == "ก็|อู๊ด"
expect shown_breaks(Dictionary.new("ก็"), "ก็วง") == "ก็|วง"
