// Finds the flaws of each allowed break, and chooses the break that reads best.

import unicode
import ./balance { Choice, Split, Width }
import ./breaks { Break }
import ./chars { char_after, char_before }
import ./dashes
import ./dictionary { Dictionary }
import ./phrase_rules
import ./reading { Piece, Reading }
import ./rules
import ./spelling
import ./stems

// What can be wrong with a break, worst first.
pub type Flaw =
  | speakers      // The subtitle has a change of speaker, and this break isn't one.
  | unknown       // It has no space, and is at the edge of an unrecognized stretch.
  | near_unknown  // It has no space, and is one word away from such an edge.
  | phrase        // It parts a leader, a follower or a number from what it goes with.
  | lopsided      // One line is more than three times as wide as the other.

// An allowed break, with all that it's judged by. Its flaws are listed worst first.
pub data Candidate { split: Split, changes_speaker: Bool, is_pause: Bool, flaws: List<Flaw> }

// Chooses the best candidate that fits. It keeps `balanced`, which is the choice by width alone, if
// none fits, or if that's one line and no change of speaker fits.
pub fn choose(candidates: [Candidate], balanced: Choice, limit: Width) -> Choice {
  proved require puts_speakers_first(candidates)
  claim (result.fit is :one_line)
    == (balanced.fit is :one_line and not can_part_speakers(candidates, limit))
  claim if can_part_speakers(candidates, limit) {
    result.fit is :two_lines
      and result.split_index is some(index)
      and index < candidates.size
      and candidates[index].changes_speaker
  }

  best = best_that_fits(candidates, limit) else return balanced

  // If any change of speaker fits, the best is one, since every other break has the worst flaw.
  if balanced.fit is :one_line and not candidates[best].changes_speaker { return balanced }
  Choice { fit: :two_lines, split_index: best }
}

pub spec fn can_part_speakers(candidates: [Candidate], limit: F64) -> Bool {
  any candidate in candidates {
    candidate.changes_speaker and balance.is_within(candidate.split, limit)
  }
}

// If there's a change of speaker, just the other candidates have the speakers flaw.
pub spec fn puts_speakers_first(candidates: [Candidate]) -> Bool {
  if any candidate in candidates { candidate.changes_speaker } {
    every other in candidates { other.flaws.has(:speakers) != other.changes_speaker }
  }
}

fn best_that_fits(candidates: [Candidate], limit: Width) -> Size? {
  claim if result is some(index) {
    is_best_that_fits(candidates, index, limit)
  } else {
    every candidate in candidates { not balance.is_within(candidate.split, limit) }
  }

  best = try candidates.find_min_by(candidate => candidate.rank(limit))
  if candidates[best].split.fits(limit) { best } else { none }
}

pub spec fn is_best_that_fits(candidates: [Candidate], index: Int, limit: F64) -> Bool {
  0 <= index < candidates.size
    and balance.is_within(candidates[index].split, limit)
    and every i, rival in candidates {
      if balance.is_within(rival.split, limit) {
        not phrase_rules.beats(rival, candidates[index], i < index)
      }
    }
}

// Ranks are compared field by field, and the lower wins.
type Rank {
  is_too_wide: Bool,
  flaws: (Bool, Bool, Bool, Bool, Bool),
  lacks_pause: Bool,
  imbalance: (F64, Bool, F64),
}

Rank is Ordered

fn Candidate.rank(self, limit: Width) -> Rank {
  Rank {
    is_too_wide: not @split.fits(limit),
    flaws: (
      @flaws.has(:speakers),
      @flaws.has(:unknown),
      @flaws.has(:near_unknown),
      @flaws.has(:phrase),
      @flaws.has(:lopsided),
    ),
    lacks_pause: not @is_pause,
    imbalance: @split.imbalance(),
  }
}

// Returns a candidate for each allowed break. `splits` has the widths of their lines.
pub fn judge(
  dictionary: Dictionary,
  parsed: Reading,
  allowed: [Break],
  splits: [Split],
) -> List<Candidate> {
  proved require splits.size == allowed.size
  proved require every place in allowed { breaks.drops_only_spaces(parsed.text, place) }
  claim are_judged(result, dictionary, parsed, allowed, splits)
  claim result.size == splits.size
    and every i, split in splits { identical(result[i].split, split) }
  claim puts_speakers_first(result)

  is_dialogue =
    starts_with_dash(parsed) and allowed.any(place => is_spaced_dash(parsed.text, place))
  List.filled_by(allowed.size, index => {
    judge_one(dictionary, parsed, is_dialogue, allowed[index], splits[index])
  })
}

// Each candidate is what the rules say about the break and the split at the same index.
pub spec fn are_judged(
  candidates: [Candidate],
  dictionary: Dictionary,
  parsed: Reading,
  allowed: [Break],
  splits: [Split],
) -> Bool {
  opaque

  is_dialogue = phrase_rules.is_dialogue(parsed.text, allowed)
  candidates.size == allowed.size and splits.size == allowed.size and every i in 0..allowed.size {
    identical(
      candidates[i],
      phrase_rules.judged(dictionary, parsed, is_dialogue, allowed[i], splits[i]),
    )
  }
}

fn judge_one(
  dictionary: Dictionary,
  parsed: Reading,
  is_dialogue: Bool,
  place: Break,
  split: Split,
) -> Candidate {
  proved require breaks.drops_only_spaces(parsed.text, place)
  proved require is_dialogue_flag_right(parsed.text, place, is_dialogue)
  claim identical(result, phrase_rules.judged(dictionary, parsed, is_dialogue, place, split))

  Candidate {
    split,
    changes_speaker: is_dialogue and is_spaced_dash(parsed.text, place),
    is_pause: pauses(parsed.text, place),
    flaws: Flaw.all.filter(flaw => has_flaw(dictionary, parsed, is_dialogue, place, split, flaw)),
  }
}

fn has_flaw(
  dictionary: Dictionary,
  parsed: Reading,
  is_dialogue: Bool,
  place: Break,
  split: Split,
  flaw: Flaw,
) -> Bool {
  proved require breaks.drops_only_spaces(parsed.text, place)
  proved require is_dialogue_flag_right(parsed.text, place, is_dialogue)
  claim result == phrase_rules.has_flaw(dictionary, parsed, is_dialogue, place, split, flaw)

  (text, at) = (parsed.text, place.line_end)
  is_unspaced = at == place.next_start
  match flaw {
    :speakers => is_dialogue and not is_spaced_dash(text, place)
    :unknown =>
      is_unspaced and touches_unknown(parsed, at) and not touches_name(dictionary, parsed, at)
    :near_unknown =>
      is_unspaced and is_near_unknown(parsed, at) and not touches_name(dictionary, parsed, at)
    :phrase => parts_phrase(dictionary, parsed, place) and not pauses(text, place)
    :lopsided => is_lopsided(split) and not (is_dialogue and is_spaced_dash(text, place))
  }
}

// `is_dialogue` is right, as far as this one break can show.
spec fn is_dialogue_flag_right(text: Str, place: Break, is_dialogue: Bool) -> Bool {
  if is_dialogue {
    phrase_rules.starts_with_dash(text)
  } else {
    not phrase_rules.changes_speaker(text, place)
  }
}

fn starts_with_dash(parsed: Reading) -> Bool {
  claim result == phrase_rules.starts_with_dash(parsed.text)

  proof rules.no_space_is_a_dash()
  proof reading.pieces_hold_every_byte(parsed.pieces, parsed.text.size)
  first = parsed.pieces.first_where(piece => piece.kind is not :space) else return false
  dashes.starts_at(parsed.text, first.start)
}

fn is_spaced_dash(text: Str, place: Break) -> Bool {
  proved require breaks.drops_only_spaces(text, place)
  claim result
    == (place.line_end != place.next_start and rules.is_dash_at(text.bytes, place.next_start))

  place.line_end < place.next_start and dashes.starts_at(text, place.next_start)
}

fn pauses(text: Str, place: Break) -> Bool {
  proved require breaks.drops_only_spaces(text, place)
  claim result == phrase_rules.is_pause(text, place)

  has_visible_space(text, place)
    and not is_always_spaced(char_before(text, place.line_end))
    and not is_always_spaced(char_after(text, place.next_start))
}

const zero_width_space: Char = '\u{200b}'

fn has_visible_space(text: Str, place: Break) -> Bool {
  for at in place.line_end..place.next_start {
    if text.bytes.decode_char(at) is some((char, _)) and char != zero_width_space { return true }
  }

  false
}

// Thai puts spaces around a number, ๆ and a word in another script, even inside a phrase.
fn is_always_spaced(char: Char) -> Bool {
  unicode.is_digit(char)
    or char == 'ๆ'
    or unicode.is_letter(char) and unicode.script(char) is not :thai
}

fn touches_name(dictionary: Dictionary, parsed: Reading, at: Size) -> Bool {
  claim result == phrase_rules.is_name_edge(dictionary, parsed, at)

  piece_before(parsed, at) is some(last)
      and counts_as(dictionary, parsed, last, word => dictionary.is_added(word))
    or piece_after(parsed, at) is some(first)
      and counts_as(dictionary, parsed, first, word => dictionary.is_added(word))
}

fn touches_unknown(parsed: Reading, at: Size) -> Bool {
  claim result == phrase_rules.is_stretch_edge(parsed, at)

  piece_before(parsed, at)?.kind == :unknown or piece_after(parsed, at)?.kind == :unknown
}

fn is_near_unknown(parsed: Reading, at: Size) -> Bool {
  claim result
    == (phrase_rules.is_neighbor_edge(parsed, at) and not phrase_rules.is_stretch_edge(parsed, at))

  if touches_unknown(parsed, at) { return false }

  piece_before(parsed, at) is some(last)
      and last.kind is :word
      and touches_unknown(parsed, last.start)
    or piece_after(parsed, at) is some(first)
      and first.kind is :word
      and touches_unknown(parsed, first.end)
}

fn parts_phrase(dictionary: Dictionary, parsed: Reading, place: Break) -> Bool {
  proved require breaks.drops_only_spaces(parsed.text, place)
  claim result
    == (phrase_rules.parts_listed_word(dictionary, parsed, place)
      or phrase_rules.parts_number(parsed.text, place))

  piece_before(parsed, place.line_end) is some(last)
      and counts_as(dictionary, parsed, last, word => dictionary.is_leader(word))
    or piece_after(parsed, place.next_start) is some(first)
      and counts_as(dictionary, parsed, first, word => dictionary.is_follower(word))
    or unicode.is_digit(char_before(parsed.text, place.line_end))
      and spelling.is_letter_at(parsed.text, place.next_start)
}

fn is_lopsided(split: Split) -> Bool {
  claim result == phrase_rules.is_uneven(split)

  split.top > 3.0 * split.bottom or split.bottom > 3.0 * split.top
}

// Returns the piece that ends at `at`, if any.
fn piece_before(parsed: Reading, at: Size) -> Piece? {
  claim if result is some(found) { parsed.pieces.has(found) and found.end == at }
  claim every other in parsed.pieces {
    if other.end == at { result == other }
  }

  piece = try parsed.pieces.get(parsed.pieces.partition_point(other => other.end < at))
  if piece.end == at { piece } else { none }
}

// Returns the piece that starts at `at`, if any.
fn piece_after(parsed: Reading, at: Size) -> Piece? {
  claim if result is some(found) { parsed.pieces.has(found) and found.start == at }
  claim every other in parsed.pieces {
    if other.start == at { result == other }
  }

  piece = try parsed.pieces.get(parsed.pieces.partition_point(other => other.start < at))
  if piece.start == at { piece } else { none }
}

// Whether the piece is a word that's wanted, or one that draws out a known word that's wanted.
fn counts_as(
  dictionary: Dictionary,
  parsed: Reading,
  piece: Piece,
  is_wanted: fn([u8]) -> Bool,
) -> Bool {
  proved require parsed.pieces.has(piece)

  piece.kind is :word
    and stems.find_longest(dictionary, parsed.text, piece.start, piece.end, is_wanted) is not none
}
