import ./src/samples { Excerpt, Fragment }

test "a name is reported until it's added" {
  var dictionary = samples.sample_dictionary()
  text = "ฉันรักสุมาลี"
  expect segment(dictionary, text).unknown
    == [Span { start: 18, end: 24 }, Span { start: 30, end: 36 }]

  expect dictionary.add("สุมาลี")
  expect segment(dictionary, text) == Segments {
    breaks: [Break { line_end: 9, next_start: 9 }, Break { line_end: 18, next_start: 18 }],
    unknown: [],
  }
}

expect segment(Dictionary.new(""), "ไป\nมา") fails :control_character(6)

test "no break does harm" (fragments: List<Fragment>, excerpts: List<Excerpt>) {
  text = samples.spell(fragments)
  found = segment(Dictionary.new(samples.excerpt_words(fragments, excerpts).join("\n")), text)
  var previous = 0
  for place in found.breaks {
    expect previous < place.line_end <= place.next_start < text.size
    (line, rest) = (text[..place.line_end], text[place.next_start..])
    expect not ["เ", " ", "("].any(end => line.ends_with(end))
    expect not ["า", "\u{e48}", "ๆ", " "].any(start => rest.starts_with(start))
    expect text[place.line_end..place.next_start].is_blank()
    expect found.unknown.all(span => span.end <= place.line_end or place.next_start <= span.start)
    previous = place.next_start
  }
}

test "any two sample words are read as known" {
  words = samples.sample_word_list()
  dictionary = samples.sample_dictionary()
  for first in words {
    for second in words { expect segment(dictionary, first + second).unknown == [] }
  }
}

test "any text is segmented or refused" (bytes: List<u8>, text: Text) {
  dictionary = Dictionary.new("a\nab\nไป")
  for line in [bytes[..], text.bytes] {
    _ = segment(dictionary, line) catch problem {
      expect problem is :invalid_utf8(at) | :control_character(at) and at < line.size
    }
  }
}
