test "a word list may have a byte order mark, comments, CR LF, blank lines and repeats" {
  dictionary = Dictionary.new("\u{feff}# verbs\r\nไป\r\n\r\n  มา \nไป\nสมชาย ใจดี")
  expect dictionary.word_count() == 3
  expect ["ไป", "มา", "สมชาย ใจดี"].all(word => dictionary.has(word))
  expect not dictionary.has("สมชาย")
}

expect Dictionary.new("").word_count() == 0
expect Dictionary.new("ไป\nมา\t120\n") fails :control_character(13)
expect Dictionary.new(concat(["\u{feff}ไป\n", [0xff]])) fails :invalid_utf8(10)

test "a list whose lines end in CR alone is refused, even if it starts with a comment" {
  expect Dictionary.new("# words\rมา\rไป\r") fails :control_character(7)
  expect Dictionary.new("# words\r\nมา\r\nไป\r\n").word_count() == 2
}

test "a comment may hold a tab or invalid UTF-8" {
  byte: u8 = each('\t', 0xff)
  expect Dictionary.new(concat(["# ", [byte], "words\r\nมา\r\nไป\r\n"])).word_count() == 2
}

test "a name is added once, and a refused one changes nothing" {
  var dictionary = Dictionary.new("ไป")
  expect dictionary.add(" มานี\u{200b}")
  expect not dictionary.add("มานี")
  expect dictionary.add(each("", " ")) fails :blank_word
  expect dictionary.add("ชูใจ\n") fails :control_character(12)
  expect dictionary.word_count() == 2 and dictionary.has("มานี") and dictionary.has("ไป")
}

test "any bytes are read as a word list or refused" (bytes: List<u8>) {
  dictionary = Dictionary.new(bytes) catch problem {
    expect problem is :invalid_utf8(at) | :control_character(at) and at < bytes.size
    return
  }

  expect dictionary.word_count() <= bytes.count(byte => byte == '\n') + 1
}

// A line as it's typed, and the word that it holds, if any.
table Entry   | typed: Str            | word: Str {
  plain       | "ไป"                  | "ไป"
  padded      | "\u{3000} ไป\u{200b}" | "ไป"
  longer      | "ไปมา"                | "ไปมา"
  spaced      | " ไป มา "             | "ไป มา"
  one_byte    | "a "                  | "a"
  no_break    | "\u{a0}é\u{a0}"       | "\u{a0}é\u{a0}"
  hash_inside | " #1"                 | "#1"
  empty       | ""                    | ""
  blank       | " \u{2009}"           | ""
}

data Line { entry: Entry, is_comment: Bool, ends_in_cr: Bool }

fn spell_line(line: Line) -> Text {
  "{if line.is_comment { "#" } else { "" }}{line.entry.typed}{if line.ends_in_cr { "\r" } else { "" }}"
}

test "a dictionary knows the words of its list and those added since, and no others" (
  lines: List<Line>,
  added: List<Entry>,
  has_mark: Bool,
) {
  list = "{if has_mark { "\u{feff}" } else { "" }}{lines.map(spell_line).join("\n")}"
  var dictionary = Dictionary.new(list)
  var model = lines.filter(line => not line.is_comment).map(line => line.entry.word)
  model.retain(word => not word.is_empty())
  for entry in added {
    if entry.word.is_empty() {
      expect dictionary.add(entry.typed) fails :blank_word
    } else {
      expect dictionary.add(entry.typed) == not model.has(entry.word)
      model.push(entry.word)
    }
  }

  for entry in Entry.all { expect dictionary.has(entry.word) == model.has(entry.word) }
  expect dictionary.word_count() == Set.of(model).size
}

test "a malformed line is reported by its position in the whole list" (lines: List<Line>) {
  before = lines.map(line => "{spell_line(line)}\n").join("")
  expect Dictionary.new("{before} มา\rไป\nดี") fails :control_character(at) and at == before.size + 7
  expect Dictionary.new(concat([before, "มา", [0xe0], "\n"])) fails :invalid_utf8(at)
    and at == before.size + 6
}

test "a comment is refused at its first stray CR, and may hold any other bytes" (
  lines: List<Line>,
  bytes: List<u8>,
  has_mark: Bool,
) {
  mark = if has_mark { "\u{feff}" } else { "" }
  before = mark + lines.map(line => "{spell_line(line)}\n").join("")
  comment = concat([before, "#", bytes.filter(byte => byte != '\r' and byte != '\n')])
  expect Dictionary.new(concat([comment, each("", "\r", "\n", "\r\n")])).word_count()
    == Dictionary.new(before).word_count()
  expect Dictionary.new(concat([
    comment,
    each("\rมา", "\r\r\n", "\r \nมา\t"),
  ])) fails :control_character(at) and at == comment.size
}

expect Dictionary.new(concat(["#\t", [0xff], "\nไป"])).word_count() == 1

test "the leaders and followers start empty, may share a word, and replace the last pair" {
  var dictionary = Dictionary.new("ไม่\nนะ")
  expect dictionary.leaders.is_empty() and dictionary.followers.is_empty()

  dictionary.set_phrase_lists("ไม่\nก็", "นะ\nก็")
  words = ["ไม่", "นะ", "ก็"]
  expect words.filter(word => dictionary.is_leader(word)) == ["ไม่", "ก็"]
  expect words.filter(word => dictionary.is_follower(word)) == ["นะ", "ก็"]

  dictionary.set_phrase_lists("นะ", "")
  expect words.filter(word => dictionary.is_leader(word)) == ["นะ"]
  expect dictionary.followers.is_empty()
}

test "a malformed list is named, leaders first, and neither list changes" {
  var dictionary = Dictionary.new("")
  dictionary.set_phrase_lists("ไม่", "นะ")
  before = copy dictionary
  expect dictionary.set_phrase_lists("", "นะ\tครับ") fails ListProblem {
    list: :followers,
    problem: :control_character(6),
  }

  expect dictionary.set_phrase_lists(
    concat(["จะ\n", [0xff]]),
    each("ครับ", "\t"),
  ) fails ListProblem { list: :leaders, problem: :invalid_utf8(7) }
  expect dictionary == before
}

test "leaders and followers are read like a word list, and make no word known" (
  leaders: List<Line>,
  followers: List<Line>,
) {
  leader_list = "\u{feff}" + leaders.map(spell_line).join("\n")
  follower_list = followers.map(spell_line).join("\n")
  var dictionary = Dictionary.new("")
  dictionary.set_phrase_lists(leader_list, follower_list)
  expect dictionary.leaders == Dictionary.new(leader_list).words
  expect dictionary.followers == Dictionary.new(follower_list).words
  expect dictionary.word_count() == 0
}
