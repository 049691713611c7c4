// The terms of the claims on `allowed_breaks`.

part of breaks

pub spec fn are_in_order(breaks: [Break]) -> Bool {
  every j in 0..breaks.size {
    every i in 0..j { breaks[i].next_start < breaks[j].line_end }
  }
}

// Among the first `count` pieces, each break that's owed is there.
pub spec fn offers_breaks_before(parsed: Reading, breaks: [Break], count: Int) -> Bool {
  (text, pieces) = (parsed.text, parsed.pieces[..])
  every i in 1..min(count, pieces.size) {
    (if is_owed(text, pieces[i - 1], pieces[i]) and not is_excused(text, pieces, i) {
      has_break(breaks, pieces[i - 1].end, pieces[i].start)
    })
      and if i >= 2 and pieces[i - 1].kind is :space and is_owed(text, pieces[i - 2], pieces[i]) {
        has_break(breaks, pieces[i - 2].end, pieces[i].start)
      }
  }
}

// A break is owed between Thai letters if there's a space there, or a known word on both sides. The
// title ฯพณฯ counts as a known word after the break, even if it isn't listed. One is also owed
// after a speaker who is cut off, if each line would hold a letter or a digit.
pub spec fn is_owed(text: Str, before: Piece, after: Piece) -> Bool {
  place = Break { line_end: before.end, next_start: after.start }
  joins_letters(text, before.end, after.start)
      and (before.end < after.start
        or before.kind is :word
          and (after.kind is :word or rules.starts_title(text.bytes, after.start)))
    or is_interruption(text, before.end, after.start)
      and keeps_spelling(text, place)
      and fills_both_lines(text, place)
}

// The spaces from `end` to `start` are between two dashes, and those before don't stand alone.
spec fn is_interruption(text: Str, end: Int, start: Int) -> Bool {
  end < start and rules.is_cut_off(text, end) and rules.is_dash_at(text.bytes, start)
}

// A line only ends in a dash at an interruption.
pub spec fn spares_dash(text: Str, end: Int, start: Int) -> Bool {
  opaque

  if rules.is_dash(rules.char_before(text, end)) { is_interruption(text, end, start) }
}

// The piece at `index` may start inside a vowel, and it or the one before touches an unknown
// stretch.
pub spec fn is_excused(text: Str, pieces: [Piece], index: Int) -> Bool {
  0 <= index < pieces.size
    and rules.may_be_in_doubt(text.bytes, pieces[index].start)
    and (index >= 2 and pieces[index - 2].kind is :unknown
      or index + 1 < pieces.size and pieces[index + 1].kind is :unknown)
}

// One Thai letter ends at `end`, another or ฯพณฯ starts at `start`, and the spelling lets them
// part.
pub spec fn joins_letters(text: Str, end: Int, start: Int) -> Bool {
  rules.is_letter_at(text.bytes, end - 3)
    and (rules.is_letter_at(text.bytes, start) or rules.starts_title(text.bytes, start))
    and not rules.is_inside_title(text.bytes, start)
    and rules.can_meet(text, end)
    and rules.can_meet(text, start)
}

pub spec fn has_break(breaks: [Break], line_end: Int, next_start: Int) -> Bool {
  any place in breaks {
    place.line_end == line_end and place.next_start == next_start
  }
}

// No vowel, mark or silent ending is cut off, at the end of one line or the start of the next.
pub spec fn keeps_spelling(text: Str, place: Break) -> Bool {
  rules.can_meet(text, place.line_end) and rules.can_meet(text, place.next_start)
}

// The break isn't at an edge of the unknown stretch from `start` to `end` that may be inside a
// vowel.
pub spec fn spares_vowel(text: Str, place: Break, start: Int, end: Int) -> Bool {
  at = place.line_end
  if at == start or at == end { not rules.may_split_vowel(text.bytes, at) }
}

// Both lines have something on them, and only spaces are left between them.
pub spec fn drops_only_spaces(text: Str, place: Break) -> Bool {
  0 < place.line_end <= place.next_start < text.size
    and text.is_boundary(place.line_end)
    and text.is_boundary(place.next_start)
    and every at in place.line_end..place.next_start {
      if text.bytes.decode_char(at) is some((char, _)) { rules.is_space(char) }
    }
}

// A line that starts at `start` starts neither inside ฯพณฯ nor with any ฯ but that title's first.
pub spec fn spares_titles(text: Str, start: Int) -> Bool {
  not rules.is_inside_title(text.bytes, start)
    and if rules.char_at(text.bytes, start) == 'ฯ' { rules.starts_title(text.bytes, start) }
}

// Each line holds a letter or a digit.
pub spec fn fills_both_lines(text: Str, place: Break) -> Bool {
  rules.has_letter_or_digit(text.bytes, 0, place.line_end)
    and rules.has_letter_or_digit(text.bytes, place.next_start, text.size)
}

// The bytes from `start` to `end` are all on one side of the break.
pub spec fn avoids(place: Break, start: Int, end: Int) -> Bool {
  end <= place.line_end or place.next_start <= start
}

spec fn is_inside(piece: Piece, text: Str) -> Bool {
  piece.start < piece.end and text.is_boundary(piece.start) and text.is_boundary(piece.end)
}
