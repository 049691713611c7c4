// What's true of a plan of steps while it's being filled in.

part of reading

// Each step from `start` on can be taken, and no reading from there is better.
spec fn is_planned_from(dictionary: Dictionary, text: Str, plan: [Step], start: Int) -> Bool {
  plan.size == text.size + 1
    and plan[text.size].unknown_letters == 0
    and plan[text.size].drawn_out_words == 0
    and plan[text.size].words == 0
    and plan[text.size].name_letters == 0
    and every at in max(start, 0)..text.size {
      if text.is_boundary(at) {
        is_possible(dictionary, text, plan, at, plan[at])
          and (if is_plainly_readable(dictionary, text, at) { plan[at].is_plain() })
          and can_leave_fewer(dictionary, text, at, plan[at].unknown_letters + 1)
          and not can_beat(dictionary, text, at, plan[at].score())
      }
    }
}

spec fn Step.score(self) -> Score {
  Score {
    unknown_letters: @unknown_letters,
    drawn_out_words: @drawn_out_words,
    words: @words,
    name_letters: @name_letters,
  }
}

spec fn Step.is_plain(self) -> Bool { @unknown_letters == 0 and @drawn_out_words == 0 }

// None of the step's counts is more than `size`.
spec fn Step.is_within(self, size: Int) -> Bool {
  @words <= size and @unknown_letters <= size and @drawn_out_words <= size and @name_letters <= size
}

// `drawn_out_ends` is right from `start` on, and has nothing before that.
spec fn has_drawn_out_ends_from(
  text: Str,
  plan: [Step],
  drawn_out_ends: DrawnOutEnds,
  start: Int,
) -> Bool {
  every at in 0..=text.size {
    if start <= at {
      is_best_drawn_out_end(text, plan, at, drawn_out_ends.get(at))
    } else {
      not drawn_out_ends.has(at)
    }
  }
}

// Of the places that a word which ends at `at` can be drawn out to, none has a better plan than
// `found`. That's none if there's no such place.
spec fn is_best_drawn_out_end(text: Str, plan: [Step], at: Int, found: Size?) -> Bool {
  plan.size == text.size + 1
    and (if found is some(best) {
      at < best <= text.size and rules.can_draw_out(text, at, best)
    })
    and every end in 0..=text.size {
      if rules.can_draw_out(text, at, end) {
        found is some(best) and not is_better(plan[end].score(), plan[best].score())
      }
    }
}

// No word whose stem runs from `at` to `stem_end` starts a reading that's better than `score`.
// That's the stem as it's written, and each longer form of it, taken as drawn out.
spec fn stem_does_no_better(
  dictionary: Dictionary,
  text: Str,
  plan: [Step],
  at: Int,
  stem_end: Int,
  score: Score,
) -> Bool {
  plan.size == text.size + 1
    and (if is_known(dictionary, text, at, stem_end) {
      not is_better(plan[stem_end].score(), less_word_at(score, dictionary, text, at, stem_end))
    })
    and every end in 0..=text.size {
      if end != stem_end and has_stem(dictionary, text, at, stem_end, end) {
        not is_better(
          plan[end].score(),
          less_word(score, 1, letters_if_added(dictionary, text, at, stem_end)),
        )
      }
    }
}

// A reading that beats one score beats any that's no better.
proof fn score_can_fall(dictionary: Dictionary, text: Str, at: Int, high: Score, low: Score) {
  decreases text.size - at
  require not is_better(low, high)
  claim if can_beat(dictionary, text, at, high) { can_beat(dictionary, text, at, low) }

  if 0 <= at < text.size {
    if text.bytes.decode_char(at) is some((_, size)) {
      rest = less_leftover(high, text, at)
      if can_beat(dictionary, text, at + size, rest) {
        score_can_fall(dictionary, text, at + size, rest, less_leftover(low, text, at))
      }
    }

    prove every end in at + 1..=text.size {
      if can_beat(dictionary, text, end, less_word_at(high, dictionary, text, at, end)) {
        can_beat(dictionary, text, end, less_word_at(low, dictionary, text, at, end))
      }
    } by {
      score_can_fall(
        dictionary,
        text,
        end,
        less_word_at(high, dictionary, text, at, end),
        less_word_at(low, dictionary, text, at, end),
      )
    }
  }
}

// A reading that leaves fewer letters unknown is better, whatever its words are.
proof fn fewer_letters_win(dictionary: Dictionary, text: Str, at: Int, score: Score) {
  decreases text.size - at
  claim if can_leave_fewer(dictionary, text, at, score.unknown_letters) {
    can_beat(dictionary, text, at, score)
  }

  if 0 <= at < text.size {
    if text.bytes.decode_char(at) is some((_, size)) {
      fewer_letters_win(dictionary, text, at + size, less_leftover(score, text, at))
    }

    prove every end in at + 1..=text.size {
      if can_leave_fewer(dictionary, text, end, score.unknown_letters) {
        can_beat(dictionary, text, end, less_word_at(score, dictionary, text, at, end))
      }
    } by {
      fewer_letters_win(dictionary, text, end, less_word_at(score, dictionary, text, at, end))
    }
  }
}

// A reading that's under one limit is still there with more words, and is under any higher limit.
pub proof fn more_words_keep_readings(
  fewer: Dictionary,
  more: Dictionary,
  text: Str,
  at: Int,
  low: Int,
  high: Int,
) {
  decreases text.size - at
  require every word: [u8] {
    if fewer.has(word) { more.has(word) }
  }

  claim if low <= high and can_leave_fewer(fewer, text, at, low) {
    can_leave_fewer(more, text, at, high)
  }

  if 0 <= at < text.size {
    if text.bytes.decode_char(at) is some((_, size)) {
      left_out = if rules.is_letter_at(text.bytes, at) { 1 } else { 0 }
      more_words_keep_readings(fewer, more, text, at + size, low - left_out, high - left_out)
    }

    prove every end in at + 1..=text.size {
      if low <= high and can_leave_fewer(fewer, text, end, low) {
        can_leave_fewer(more, text, end, high)
      }
    } by {
      more_words_keep_readings(fewer, more, text, end, low, high)
    }
  }
}

// A reading of known words leaves no letter out. With nothing to draw out, no other reading does.
proof fn known_words_leave_none(dictionary: Dictionary, text: Str, at: Int) {
  decreases text.size - at
  claim if is_readable(dictionary, text, at) or not rules.has_triple(text.bytes) {
    is_readable(dictionary, text, at) == can_leave_fewer(dictionary, text, at, 1)
  }

  if 0 <= at < text.size {
    prove every end in at + 1..=text.size {
      if is_readable(dictionary, text, end) or not rules.has_triple(text.bytes) {
        is_readable(dictionary, text, end) == can_leave_fewer(dictionary, text, end, 1)
      }
    } by {
      known_words_leave_none(dictionary, text, end)
    }
  }
}

// No reading from `at` on beats a score that's as good as each step from there gives.
proof fn no_step_does_better(
  dictionary: Dictionary,
  text: Str,
  plan: [Step],
  at: Int,
  score: Score,
) {
  require 0 <= at < text.size, text.is_boundary(at), is_planned_from(dictionary, text, plan, at + 1)
  require text.bytes.decode_char(at) is some((_, size))
    and not is_better(plan[at + size].score(), less_leftover(score, text, at))
  require every stem_end in at + 1..=text.size {
    stem_does_no_better(dictionary, text, plan, at, stem_end, score)
  }

  claim not can_beat(dictionary, text, at, score)

  next = at + utf8_width(text.bytes[at])
  rest = less_leftover(score, text, at)
  if can_beat(dictionary, text, next, rest) {
    score_can_fall(dictionary, text, next, rest, plan[next].score())
  }

  // A better reading that started with a word would beat the plan where that word ends.
  prove every end in at + 1..=text.size {
    if is_word(dictionary, text, at, end) {
      not can_beat(dictionary, text, end, less_word_at(score, dictionary, text, at, end))
    }
  } by {
    after_word = less_word_at(score, dictionary, text, at, end)
    word_does_no_better(dictionary, text, plan, at, end, score)

    // The plan's score there is no better than the one that this reading beats.
    score_can_fall(dictionary, text, end, after_word, plan[end].score())
  }
}

// A word's letters in a name are those of one of its stems.
proof fn word_does_no_better(
  dictionary: Dictionary,
  text: Str,
  plan: [Step],
  at: Int,
  end: Int,
  score: Score,
) {
  require 0 <= at < end <= text.size, plan.size == text.size + 1, is_word(dictionary, text, at, end)
  require every stem_end in at + 1..=text.size {
    stem_does_no_better(dictionary, text, plan, at, stem_end, score)
  }

  claim not is_better(plan[end].score(), less_word_at(score, dictionary, text, at, end))
}

// The step goes over a word or one character, and scores the reading from there on. If the word
// has several stems, the step may score it by any of them.
spec fn is_possible(dictionary: Dictionary, text: Str, plan: [Step], at: Int, step: Step) -> Bool {
  0 <= at < step.end <= text.size < plan.size
    and text.is_boundary(step.end)
    and step.is_within(text.size - at)
    and step.words == plan[step.end].words + 1
    and if step.stride is :word {
      is_word(dictionary, text, at, step.end)
        and step.unknown_letters == plan[step.end].unknown_letters
        and step.drawn_out_words
          >= plan[step.end].drawn_out_words + drawn_out_count(dictionary, text, at, step.end)
        and step.name_letters
          <= plan[step.end].name_letters + name_credit(dictionary, text, at, step.end)
    } else {
      step.end == at + utf8_width(text.bytes[at])
        and step.drawn_out_words == plan[step.end].drawn_out_words
        and step.name_letters == plan[step.end].name_letters
        and step.unknown_letters
          == plan[step.end].unknown_letters + if rules.is_letter_at(text.bytes, at) { 1 } else { 0 }
    }
}

// The spelling never forbids a cut between a word and its copies, if it allows one after them. So a
// search for stems needn't ask it.
proof fn stems_can_end_words(text: Str, start: Int, end: Int) {
  require rules.can_meet(text, end)
  claim every stem_end in start + 1..end {
    if rules.are_copies(text.bytes, stem_end, end) { rules.can_end_word(text, start, stem_end) }
  }
}

pub proof fn pieces_hold_every_byte(pieces: [Piece], end: Int) {
  require covers(pieces, end)
  claim every at in 0..end {
    any piece in pieces { piece.start <= at < piece.end }
  }

  if pieces.last() is some(last) {
    pieces_hold_every_byte(pieces[..pieces.size - 1], last.start)
  }
}

pub proof fn leftovers_are_apart(pieces: [Piece], end: Int) {
  require covers(pieces, end)
  claim every j in 0..pieces.size {
    every i in 0..j {
      if pieces[i].kind is :unknown and pieces[j].kind is :unknown {
        pieces[i].end < pieces[j].start
      }
    }
  }
}

// A run of Thai letters ends with one, since they all take three bytes.
pub proof fn letter_ends_at(text: Str, start: Int, end: Int) {
  decreases end - start
  require 0 <= start < end <= text.size, text.is_boundary(start), text.is_boundary(end)
  require every at in start..end {
    if text.is_boundary(at) { rules.is_letter_at(text.bytes, at) }
  }

  claim rules.is_letter_at(text.bytes, end - 3)

  rules.char_ends_at_boundary(text, start)
  if start + 3 < end { letter_ends_at(text, start + 3, end) }
}

// A listed word has been trimmed, and a run of other leftovers holds no space at all.
proof fn only_spaces_have_outer_spaces(dictionary: Dictionary, text: Str, piece: Piece) {
  require piece.start < piece.end <= text.size, is_true_to(piece, text)
  require if piece.kind is :word { is_word(dictionary, text, piece.start, piece.end) }

  claim piece.kind is :space or rules.has_no_outer_space(text.bytes, piece.start, piece.end)

  if piece.kind is :word {
    word = text.bytes[piece.start..piece.end]
    rules.char_ends_at_boundary(text, piece.start)
    prove rules.char_at(word, 0) == rules.char_at(text.bytes, piece.start)
  }
}
