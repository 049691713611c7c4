// Splits a text into words and what's left between them.

part reading_promises
part proofs/reading

import ./chars { char_after }
import ./dictionary { Dictionary }
import ./input
import ./rules
import ./spelling
import ./stems

// A piece is one known word, which may be drawn out, or a whole run of unknown Thai letters, of
// spaces, or of anything else. The ฯ that starts ฯพณฯ is left out of such a run, so that a line can
// start with it.
pub type Kind = word | unknown | space | title_start | other

pub data Piece { kind: Kind, start: Size, end: Size }

// A text with its pieces. Only this module can make one, so the two always belong together.
pub type Reading { pub readonly text: Str, pub readonly pieces: List<Piece> }
  claim covers(@pieces, @text.size)
  claim every piece in @pieces { is_true_to(piece, @text) }
  claim every piece in @pieces {
    piece.kind is :space or rules.has_no_outer_space(@text.bytes, piece.start, piece.end)
  }

// Returns the best reading of the text. That's the one that leaves the fewest Thai letters out of
// its words. Ties go to the fewest drawn-out words, then to the fewest words, then to the most Thai
// letters in added names, and then to the one whose earlier words are longer.
pub fn Reading.new(dictionary: Dictionary, text: Str) -> Reading {
  claim result.text == text
  claim every piece in result.pieces {
    if piece.kind is :word { is_word(dictionary, text, piece.start, piece.end) }
  }

  // Nothing is drawn out if known words will do without a doubled one that counts as drawn out, or
  // if no consonant comes three times running.
  claim if is_plainly_readable(dictionary, text, 0) or not rules.has_triple(text.bytes) {
    every piece in result.pieces {
      if piece.kind is :word {
        is_known(dictionary, text, piece.start, piece.end)
          and not rules.is_doubled_in_run(text.bytes, piece.start, piece.end)
      }
    }
  }

  claim if is_readable(dictionary, text, 0) or not rules.has_triple(text.bytes) {
    is_readable(dictionary, text, 0) == every piece in result.pieces { piece.kind is not :unknown }
  }

  claim can_leave_fewer(dictionary, text, 0, 1)
    == every piece in result.pieces { piece.kind is not :unknown }

  claim not can_leave_fewer(dictionary, text, 0, unknown_size(result.pieces) / 3)
  claim can_leave_fewer(dictionary, text, 0, unknown_size(result.pieces) / 3 + 1)
  claim not can_beat(dictionary, text, 0, score_of(dictionary, text, result.pieces))

  plan = best_steps(dictionary, text)
  var pieces = List<Piece>(), at = 0
  while at < text.size {
    // The pieces so far are a true reading of the text before `at`.
    invariant text.is_boundary(at) and covers(pieces, at)
    invariant unknown_size(pieces) + 3 * plan[at].unknown_letters == 3 * plan[0].unknown_letters
    invariant score_of(dictionary, text, pieces).drawn_out_words + plan[at].drawn_out_words
      <= plan[0].drawn_out_words
    invariant score_of(dictionary, text, pieces).words + plan[at].words == plan[0].words
    invariant score_of(dictionary, text, pieces).name_letters + plan[at].name_letters
      >= plan[0].name_letters
    invariant every piece in pieces { is_true_to(piece, text) }  // A longer run stays true too.
    invariant every piece in pieces {
      if piece.kind is :word { is_word(dictionary, text, piece.start, piece.end) }
    }

    invariant if plan[0].drawn_out_words == 0 {
      plan[at].drawn_out_words == 0 and every piece in pieces {
        if piece.kind is :word {
          drawn_out_count(dictionary, text, piece.start, piece.end) == 0
        }
      }
    }

    invariant (plan[0].unknown_letters == 0)
      == (plan[at].unknown_letters == 0 and every piece in pieces { piece.kind is not :unknown })

    Step { end, stride, .. } = plan[at]
    kind: Kind = if stride is :word { :word } else { leftover_kind(text, at) }
    proof rules.char_ends_at_boundary(text, at)
    proof rules.char_counts_once(text, at)
    if kind != :word and edit pieces.last() is some(last) and last.kind == kind {
      last.end = end
    } else {
      pieces.push(Piece { kind, start: at, end })
    }

    at = end
  }

  prove every piece in pieces {
    piece.kind is :space or rules.has_no_outer_space(text.bytes, piece.start, piece.end)
  } by {
    only_spaces_have_outer_spaces(dictionary, text, piece)
  }

  proof fewer_letters_win(dictionary, text, 0, plan[0].score())
  proof known_words_leave_none(dictionary, text, 0)
  proof more_words_keep_readings(dictionary, dictionary, text, 0, 1, plan[0].unknown_letters)
  proof score_can_fall(dictionary, text, 0, score_of(dictionary, text, pieces), plan[0].score())
  Reading { text, pieces }
}

// A step goes over a whole word, or over one character that's left over.
type Stride = word | leftover

// How the best reading from some position begins, and what that whole reading costs. Each leftover
// character counts as one of its `words`.
type Step {
  end: Size,
  stride: Stride,
  unknown_letters: Size,
  drawn_out_words: Size,
  words: Size,
  name_letters: Size,
}

fn Step.beats(self, other: Step) -> Bool {
  (@unknown_letters, @drawn_out_words, @words, -@name_letters, -@end, @stride is :leftover)
    < (
      other.unknown_letters,
      other.drawn_out_words,
      other.words,
      -other.name_letters,
      -other.end,
      other.stride is :leftover,
    )
}

// Returns the best step from each position where a character starts. It works back from the end,
// so that each word is judged by the best that can follow it.
fn best_steps(dictionary: Dictionary, text: Str) -> List<Step> {
  claim is_planned_from(dictionary, text, result, 0)

  finish = Step {
    end: text.size,
    stride: :leftover,
    unknown_letters: 0,
    drawn_out_words: 0,
    words: 0,
    name_letters: 0,
  }

  var plan = List.filled(text.size + 1, finish), drawn_out_ends = DrawnOutEnds()
  for at in reverse 0..text.size {
    // This is why the plan is right: each step is chosen once all of those after it are.
    invariant is_planned_from(dictionary, text, plan, at)
    invariant has_drawn_out_ends_from(text, plan, drawn_out_ends, at)

    if not text.is_boundary(at) { continue }
    plan[at] = best_step(dictionary, text, plan, drawn_out_ends, at)
    if best_drawn_out_end(text, plan, drawn_out_ends, at) is some(end) { drawn_out_ends[at] = end }
  }

  plan
}

// For each position where a word that ends there can be drawn out, the best place for its copies to
// end. If each word searched for that, a run of ง would take quadratic time where งง is listed.
type DrawnOutEnds = Map<Size, Size>

// The copies from `at` on either stop after two, or go on like those from the next letter. The last
// of a run may belong to the next word, as in มากกก|กลับ.
fn best_drawn_out_end(text: Str, plan: [Step], drawn_out_ends: DrawnOutEnds, at: Size) -> Size? {
  proved require has_drawn_out_ends_from(text, plan, drawn_out_ends, at + 1)
  proved require plan.size == text.size + 1 and every end in at + 1..=text.size {
    if text.is_boundary(end) { plan[end].is_within(text.size - end) }
  }

  claim is_best_drawn_out_end(text, plan, at, result)

  if not spelling.starts_copies(text, at) { return none }

  nearest = at + 2 * spelling.thai_size
  further = drawn_out_ends.get(at + spelling.thai_size)
  if not spelling.can_cut(text, nearest) { return further }
  if further is some(end) and step_to(plan, end, :word).beats(step_to(plan, nearest, :word)) {
    end
  } else {
    nearest
  }
}

// `plan` has the best step from each position after `at`.
fn best_step(
  dictionary: Dictionary,
  text: Str,
  plan: [Step],
  drawn_out_ends: DrawnOutEnds,
  at: Size,
) -> Step {
  proved require at < text.size and text.is_boundary(at)
  proved require is_planned_from(dictionary, text, plan, at + 1)
  proved require has_drawn_out_ends_from(text, plan, drawn_out_ends, at + 1)
  claim is_possible(dictionary, text, plan, at, result)
  claim if is_plainly_readable(dictionary, text, at) { result.is_plain() }

  claim can_leave_fewer(dictionary, text, at, result.unknown_letters + 1)
  claim not can_beat(dictionary, text, at, result.score())

  proof rules.char_ends_at_boundary(text, at)
  char_size = char_after(text, at).utf8_size()
  left_out = if spelling.is_letter_at(text, at) { 1 } else { 0 }
  leftover = step_to(plan, at + char_size, :leftover, unknown_letters: left_out)
  if not spelling.can_cut(text, at) { return leftover }

  var best = leftover
  for size in dictionary.sizes {
    invariant is_possible(dictionary, text, plan, at, best)

    // The best step so far is as good as a leftover, and as any word of a size that's been tried.
    invariant not is_better(leftover.score(), best.score())
    invariant every stem_end in at + 1..=text.size {
      if not _rest.has(stem_end - at) {
        stem_does_no_better(dictionary, text, plan, at, stem_end, best.score())
      }
    }

    if size <= text.size - at and ends_word(dictionary, text, at, at + size) {
      step = step_to(
        plan,
        at + size,
        :word,
        drawn_out_words: if spelling.is_doubled_in_run(text, at, at + size) { 1 } else { 0 },
        name_letters: count_name_credit(dictionary, text, at, at + size),
      )
      if step.beats(best) { best = step }
      if drawn_out_ends.get(at + size) is some(end) {
        // If this is also known as it's written, the step for that size does better.
        is_name = dictionary.is_added(text.bytes[at..at + size])
        name_letters = if is_name { count_letters(text, at, at + size) } else { 0 }
        drawn_out = step_to(plan, end, :word, drawn_out_words: 1, name_letters: name_letters)
        if drawn_out.beats(best) { best = drawn_out }
      }
    }
  }

  proof no_step_does_better(dictionary, text, plan, at, best.score())
  best
}

fn step_to(
  plan: [Step],
  end: Size,
  stride: Stride,
  unknown_letters: Size = 0,
  drawn_out_words: Size = 0,
  name_letters: Size = 0,
) -> Step {
  proved require end < plan.size and unknown_letters <= 1
  proved require plan[end].unknown_letters < plan.size and plan[end].words < plan.size
  proved require drawn_out_words <= 1 and plan[end].drawn_out_words < plan.size
  proved require name_letters + plan[end].name_letters < plan.size

  Step {
    end,
    stride,
    unknown_letters: unknown_letters + plan[end].unknown_letters,
    drawn_out_words: drawn_out_words + plan[end].drawn_out_words,
    words: 1 + plan[end].words,
    name_letters: name_letters + plan[end].name_letters,
  }
}

// Counts the Thai letters of the longest added name that a known word spells or draws out.
fn count_name_credit(dictionary: Dictionary, text: Str, start: Size, end: Size) -> Size {
  proved require is_known(dictionary, text, start, end)
  claim result == name_credit(dictionary, text, start, end) and result <= end - start

  proof stems_can_end_words(text, start, end)
  name_end = stems.find_longest(dictionary, text, start, end, stem => dictionary.is_added(stem))
    else return 0
  count_letters(text, start, name_end)
}

fn count_letters(text: Str, start: Size, end: Size) -> Size {
  require start <= end
  claim result == rules.letters_before(text, end) - rules.letters_before(text, start)
  claim result <= end - start

  var count = 0
  for at in start..end {
    if spelling.is_letter_at(text, at) { count += 1 }
  }

  count
}

fn ends_word(dictionary: Dictionary, text: Str, start: Size, end: Size) -> Bool {
  require start <= end

  text.is_boundary(end)
    and dictionary.has(text.bytes[start..end])
    and spelling.can_end_word(text, start, end)
}

fn leftover_kind(text: Str, at: Size) -> Kind {
  proved require at < text.size and text.is_boundary(at)
  claim result == kind_of_char(text, at)

  if spelling.is_letter_at(text, at) { return :unknown }
  if spelling.starts_title(text, at) { return :title_start }
  if input.is_space(char_after(text, at)) { :space } else { :other }
}
