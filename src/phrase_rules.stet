// What the claims mean by a change of speaker, a pause, each flaw and a better break. This is
// written from the owner's words. Like rules.stet, it must never call the code that it judges.

import unicode
import ./balance { Split }
import ./breaks { Break }
import ./dictionary { Dictionary }
import ./phrasing { Candidate, Flaw }
import ./reading { Piece, Reading }
import ./rules

// All that the rules say about a break. `is_dialogue` says whether the subtitle has a change of
// speaker, and `split` has the widths of the break's lines.
pub spec fn judged(
  dictionary: Dictionary,
  parsed: Reading,
  is_dialogue: Bool,
  place: Break,
  split: Split,
) -> Candidate {
  claim result.flaws.has(:speakers) == (is_dialogue and not result.changes_speaker)

  Candidate {
    split,
    changes_speaker: changes_speaker(parsed.text, place),
    is_pause: is_pause(parsed.text, place),
    flaws: Flaw.all.filter(flaw => has_flaw(dictionary, parsed, is_dialogue, place, split, flaw)),
  }
}

pub spec fn has_flaw(
  dictionary: Dictionary,
  parsed: Reading,
  is_dialogue: Bool,
  place: Break,
  split: Split,
  flaw: Flaw,
) -> Bool {
  opaque

  (text, end, start) = (parsed.text, place.line_end, place.next_start)
  match flaw {
    :speakers => is_dialogue and not changes_speaker(text, place)
    :unknown =>
      end == start and is_stretch_edge(parsed, end) and not is_name_edge(dictionary, parsed, end)
    :near_unknown => end == start
      and not is_stretch_edge(parsed, end)
      and is_neighbor_edge(parsed, end)
      and not is_name_edge(dictionary, parsed, end)
    :phrase => not is_pause(text, place) and parts_listed_word(dictionary, parsed, place)
      or parts_number(text, place)
    :lopsided => not changes_speaker(text, place) and is_uneven(split)
  }
}

// The worst flaw that just one of them has decides, then a pause, and then the balance.
pub spec fn beats(candidate: Candidate, other: Candidate, is_earlier: Bool) -> Bool {
  if every flaw: Flaw { candidate.flaws.has(flaw) == other.flaws.has(flaw) } {
    if candidate.is_pause != other.is_pause { return candidate.is_pause }
    return balance.wins(candidate.split, other.split, is_earlier)
  }

  any flaw: Flaw {
    other.flaws.has(flaw) and not candidate.flaws.has(flaw) and every worse: Flaw {
      if number(worse) < number(flaw) { candidate.flaws.has(worse) == other.flaws.has(worse) }
    }
  }
}

// A flaw's number in the owner's list, where 1 is the worst.
spec fn number(flaw: Flaw) -> Int {
  match flaw {
    :speakers => 1
    :unknown => 2
    :near_unknown => 3
    :phrase => 4
    :lopsided => 5
  }
}

// Whether the subtitle has a change of speaker.
pub spec fn is_dialogue(text: Str, allowed: [Break]) -> Bool {
  any place in allowed { changes_speaker(text, place) }
}

pub spec fn changes_speaker(text: Str, place: Break) -> Bool {
  place.line_end != place.next_start
    and rules.is_dash_at(text.bytes, place.next_start)
    and starts_with_dash(text)
}

pub spec fn starts_with_dash(text: Str) -> Bool {
  opaque

  any at in 0..text.size {
    rules.are_spaces(text.bytes, 0, at) and rules.is_dash_at(text.bytes, at)
  }
}

pub spec fn is_pause(text: Str, place: Break) -> Bool {
  opaque

  is_unseen = every at in place.line_end..place.next_start {
    if text.bytes.decode_char(at) is some((char, _)) { Int(char) == 0x200b }
  }

  not is_unseen
    and not takes_spaces(rules.char_before(text, place.line_end))
    and not takes_spaces(rules.char_at(text.bytes, place.next_start))
}

spec fn takes_spaces(char: Char) -> Bool {
  is_foreign = unicode.is_letter(char) and unicode.script(char) != :thai
  unicode.is_digit(char) or Int(char) == 0xe46 or is_foreign
}

spec fn is_edge(piece: Piece, at: Int) -> Bool { piece.start == at or piece.end == at }

pub spec fn is_stretch_edge(parsed: Reading, at: Int) -> Bool {
  opaque

  any piece in parsed.pieces { piece.kind is :unknown and is_edge(piece, at) }
}

// Whether `at` is at the edge of a word that touches an unrecognized stretch.
pub spec fn is_neighbor_edge(parsed: Reading, at: Int) -> Bool {
  opaque

  any piece in parsed.pieces {
    piece.kind is :word
      and is_edge(piece, at)
      and (is_stretch_edge(parsed, piece.start) or is_stretch_edge(parsed, piece.end))
  }
}

// Whether the piece counts as the word from its start up to `end`. That's the whole of it, or a
// known word that it draws out.
spec fn counts_as(dictionary: Dictionary, text: Str, piece: Piece, end: Int) -> Bool {
  claim if result and not rules.has_triple(text.bytes) { end == piece.end }

  piece.kind is :word
    and piece.start < end <= piece.end <= text.size
    and (end == piece.end
      or dictionary.has(text.bytes[piece.start..end])
        and rules.are_copies(text.bytes, end, piece.end))
}

pub spec fn is_name_edge(dictionary: Dictionary, parsed: Reading, at: Int) -> Bool {
  opaque

  any piece in parsed.pieces {
    is_edge(piece, at) and any end in piece.start..=piece.end {
      counts_as(dictionary, parsed.text, piece, end)
        and dictionary.is_added(parsed.text.bytes[piece.start..end])
    }
  }
}

// Whether the top line ends with a leader, or the bottom one starts with a follower.
pub spec fn parts_listed_word(dictionary: Dictionary, parsed: Reading, place: Break) -> Bool {
  opaque

  any piece in parsed.pieces {
    any end in piece.start..=piece.end {
      word = parsed.text.bytes[piece.start..end]
      counts_as(dictionary, parsed.text, piece, end)
        and (piece.end == place.line_end and dictionary.is_leader(word)
          or piece.start == place.next_start and dictionary.is_follower(word))
    }
  }
}

// Whether the top line ends with a digit, and the bottom one starts with a Thai letter.
pub spec fn parts_number(text: Str, place: Break) -> Bool {
  opaque

  unicode.is_digit(rules.char_before(text, place.line_end))
    and rules.is_letter_at(text.bytes, place.next_start)
}

pub spec fn is_uneven(split: Split) -> Bool {
  opaque

  split.top > 3.0 * split.bottom or split.bottom > 3.0 * split.top
}
