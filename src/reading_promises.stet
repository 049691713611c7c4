// The terms of the claims on a `Reading`.

part of reading

// Whether some reading of the text from `at` on has every Thai letter inside a known word, with
// none drawn out.
pub spec fn is_readable(dictionary: Dictionary, text: Str, at: Int) -> Bool {
  decreases text.size - at

  if at < 0 or at >= text.size { return true }
  if text.bytes.decode_char(at) is some((_, size)) and not rules.is_letter_at(text.bytes, at) {
    if is_readable(dictionary, text, at + size) { return true }
  }

  any end in at + 1..=text.size {
    is_known(dictionary, text, at, end) and is_readable(dictionary, text, end)
  }
}

// The same, and none of those words is a doubled consonant that counts as drawn out.
spec fn is_plainly_readable(dictionary: Dictionary, text: Str, at: Int) -> Bool {
  decreases text.size - at

  if at < 0 or at >= text.size { return true }
  if text.bytes.decode_char(at) is some((_, size)) and not rules.is_letter_at(text.bytes, at) {
    if is_plainly_readable(dictionary, text, at + size) { return true }
  }

  any end in at + 1..=text.size {
    is_known(dictionary, text, at, end)
      and not rules.is_doubled_in_run(text.bytes, at, end)
      and is_plainly_readable(dictionary, text, end)
  }
}

// Whether some reading of the text from `at` on leaves fewer than `limit` Thai letters out of its
// words.
pub spec fn can_leave_fewer(dictionary: Dictionary, text: Str, at: Int, limit: Int) -> Bool {
  decreases text.size - at
  claim if result { limit > 0 }

  if at < 0 or at >= text.size { return limit > 0 }
  if text.bytes.decode_char(at) is some((_, size)) {
    left_out = if rules.is_letter_at(text.bytes, at) { 1 } else { 0 }
    if can_leave_fewer(dictionary, text, at + size, limit - left_out) { return true }
  }

  any end in at + 1..=text.size {
    is_word(dictionary, text, at, end) and can_leave_fewer(dictionary, text, end, limit)
  }
}

// What a reading is judged by. Each character outside a word counts as one of its `words`.
pub spec data Score { unknown_letters: Int, drawn_out_words: Int, words: Int, name_letters: Int }

spec fn is_better(score: Score, other: Score) -> Bool {
  if score.unknown_letters != other.unknown_letters {
    return score.unknown_letters < other.unknown_letters
  }

  if score.drawn_out_words != other.drawn_out_words {
    return score.drawn_out_words < other.drawn_out_words
  }

  if score.words != other.words { return score.words < other.words }
  score.name_letters > other.name_letters
}

// Whether some reading of the text from `at` on is better than `score`.
pub spec fn can_beat(dictionary: Dictionary, text: Str, at: Int, score: Score) -> Bool {
  decreases text.size - at

  if at < 0 or at >= text.size {
    return is_better(
      Score { unknown_letters: 0, drawn_out_words: 0, words: 0, name_letters: 0 },
      score,
    )
  }

  if text.bytes.decode_char(at) is some((_, size)) {
    if can_beat(dictionary, text, at + size, less_leftover(score, text, at)) { return true }
  }

  any end in at + 1..=text.size {
    rest = less_word_at(score, dictionary, text, at, end)
    is_word(dictionary, text, at, end) and can_beat(dictionary, text, end, rest)
  }
}

spec fn less_leftover(score: Score, text: Str, at: Int) -> Score {
  left_out = if rules.is_letter_at(text.bytes, at) { 1 } else { 0 }
  Score { ..score, unknown_letters: score.unknown_letters - left_out, words: score.words - 1 }
}

spec fn less_word_at(
  score: Score,
  dictionary: Dictionary,
  text: Str,
  start: Int,
  end: Int,
) -> Score {
  less_word(
    score,
    drawn_out_count(dictionary, text, start, end),
    name_credit(dictionary, text, start, end),
  )
}

spec fn less_word(score: Score, drawn_out_words: Int, name_letters: Int) -> Score {
  Score {
    ..score,
    drawn_out_words: score.drawn_out_words - drawn_out_words,
    words: score.words - 1,
    name_letters: score.name_letters - name_letters,
  }
}

// This is 1 if a word counts as drawn out in a tie. One that's known as it's written doesn't,
// unless it's a doubled consonant with another copy beside it, as กก is in มาก|กก.
spec fn drawn_out_count(dictionary: Dictionary, text: Str, start: Int, end: Int) -> Int {
  is_plain =
    is_known(dictionary, text, start, end) and not rules.is_doubled_in_run(text.bytes, start, end)
  if is_plain { 0 } else { 1 }
}

// The score of the reading that has these pieces.
pub spec fn score_of(dictionary: Dictionary, text: Str, pieces: [Piece]) -> Score {
  Score {
    unknown_letters: unknown_size(pieces) / 3,
    drawn_out_words: pieces.sum(piece => {
      if piece.kind is :word {
        drawn_out_count(dictionary, text, piece.start, piece.end)
      } else {
        0
      }
    }),
    words: pieces.sum(piece => {
      if piece.kind is :word {
        1
      } else {
        rules.chars_before(text, piece.end) - rules.chars_before(text, piece.start)
      }
    }),
    name_letters: pieces.sum(piece => {
      if piece.kind is :word { name_credit(dictionary, text, piece.start, piece.end) } else { 0 }
    }),
  }
}

// What a word adds to a score's `name_letters`. That's the most Thai letters in an added name that
// it spells or draws out.
spec fn name_credit(dictionary: Dictionary, text: Str, start: Int, end: Int) -> Int {
  name_credit_up_to(dictionary, text, start, end, end)
}

// The same, among the names that end at or before `last`.
spec fn name_credit_up_to(
  dictionary: Dictionary,
  text: Str,
  start: Int,
  end: Int,
  last: Int,
) -> Int {
  decreases last - start
  claim result >= 0
  claim every stem_end in start + 1..=last {
    if has_stem(dictionary, text, start, stem_end, end) {
      letters_if_added(dictionary, text, start, stem_end) <= result
    }
  }

  claim result == 0 or any stem_end in start + 1..=last {
    has_stem(dictionary, text, start, stem_end, end)
      and letters_if_added(dictionary, text, start, stem_end) == result
  }

  if last <= start { return 0 }
  shorter = name_credit_up_to(dictionary, text, start, end, last - 1)
  if not has_stem(dictionary, text, start, last, end) { return shorter }
  max(shorter, letters_if_added(dictionary, text, start, last))
}

// How many Thai letters these bytes hold, if they're an added name.
spec fn letters_if_added(dictionary: Dictionary, text: Str, start: Int, end: Int) -> Int {
  if 0 <= start <= end <= text.size and dictionary.is_added(text.bytes[start..end]) {
    rules.letters_before(text, end) - rules.letters_before(text, start)
  } else {
    0
  }
}

// How many bytes the unknown pieces hold. That's three for each letter.
pub spec fn unknown_size(pieces: [Piece]) -> Int {
  pieces.sum(piece => if piece.kind is :unknown { piece.end - piece.start } else { 0 })
}

// Whether these bytes are a known word, or one that's drawn out by two or more further copies of
// its last consonant, as in อร่อยยย.
pub spec fn is_word(dictionary: Dictionary, text: Str, start: Int, end: Int) -> Bool {
  opaque

  any stem_end in start + 1..=end { has_stem(dictionary, text, start, stem_end, end) }
}

// A known word runs from `start` to `stem_end`, and any bytes from there to `end` draw it out.
spec fn has_stem(dictionary: Dictionary, text: Str, start: Int, stem_end: Int, end: Int) -> Bool {
  is_known(dictionary, text, start, stem_end)
    and (stem_end == end or rules.can_draw_out(text, stem_end, end))
}

pub spec fn is_known(dictionary: Dictionary, text: Str, start: Int, end: Int) -> Bool {
  0 <= start < end <= text.size
    and dictionary.has(text.bytes[start..end])
    and rules.can_meet(text, start)
    and rules.can_end_word(text, start, end)
}

// The pieces cover the text up to `end`, in order, and no run of leftovers is split in two.
pub spec fn covers(pieces: [Piece], end: Int) -> Bool {
  (if pieces.is_empty() {
    end == 0
  } else {
    pieces[0].start == 0 and pieces[pieces.size - 1].end == end
  })
    and (every piece in pieces { piece.start < piece.end <= end })
    and (every i in 1..pieces.size {
      pieces[i - 1].end == pieces[i].start
        and (pieces[i].kind is :word or pieces[i].kind != pieces[i - 1].kind)
    })
    and every j in 0..pieces.size {
      every i in 0..j { pieces[i].end <= pieces[j].start }
    }
}

// The piece is made of whole characters, and holds what its kind says.
pub spec fn is_true_to(piece: Piece, text: Str) -> Bool {
  text.is_boundary(piece.start)
    and text.is_boundary(piece.end)
    and (piece.kind is :word or every at in piece.start..piece.end {
      if text.is_boundary(at) { kind_of_char(text, at) == piece.kind }
    })
}

// The kind of piece that the character at `at` belongs in, if it's in no word.
spec fn kind_of_char(text: Str, at: Int) -> Kind {
  if rules.is_letter_at(text.bytes, at) { return :unknown }
  if rules.starts_title(text.bytes, at) { return :title_start }
  if rules.is_space(rules.char_at(text.bytes, at)) { :space } else { :other }
}
