// Decides between which pieces of a reading a line may break.

part break_promises

import unicode
import ./chars { char_after, char_before }
import ./dashes
import ./reading { Piece, Reading }
import ./rules
import ./spelling

// A place where a line may break. One line ends at `line_end`, and the next starts at `next_start`.
// They differ only at a run of spaces, which neither line keeps.
pub data Break { line_end: Size, next_start: Size }

// Returns the allowed breaks, in order.
pub fn allowed_breaks(parsed: Reading) -> List<Break> {
  claim every place in result {
    keeps_spelling(parsed.text, place) and drops_only_spaces(parsed.text, place)
  }

  claim every place in result {
    (any piece in parsed.pieces { piece.kind is not :space and piece.end == place.line_end })
      and any piece in parsed.pieces {
        piece.kind is not :space and piece.start == place.next_start
      }
  }

  claim every place in result {
    every piece in parsed.pieces {
      piece.kind is :space or avoids(place, piece.start, piece.end)
    }
  }

  claim every place in result {
    every piece in parsed.pieces {
      piece.kind is not :unknown or spares_vowel(parsed.text, place, piece.start, piece.end)
    }
  }

  claim every place in result { fills_both_lines(parsed.text, place) }
  claim every place in result { spares_titles(parsed.text, place.next_start) }
  claim every place in result { spares_dash(parsed.text, place.line_end, place.next_start) }
  claim are_in_order(result)
  claim offers_breaks_before(parsed, result, parsed.pieces.size)

  (text, pieces) = (parsed.text, parsed.pieces[..])
  (first, last) = outer_letters(text)
  var breaks = List<Break>()
  for index in 1..pieces.size {
    invariant offers_breaks_before(parsed, breaks, index)
    invariant every place in breaks {
      place.next_start <= pieces[index - 1].start
        and (pieces[index - 1].kind is not :space
          or index >= 2 and place.next_start <= pieces[index - 2].start)
    }

    after = pieces[index]
    previous = if pieces[index - 1].kind is :space { index - 2 } else { index - 1 }
    if after.kind is :space or previous < 0 { continue }

    before = pieces[previous]
    if before.end <= first or last < after.start { continue }  // A line would hold only signs.
    if can_break(text, before, after) and not is_in_doubt(text, pieces, index) {
      breaks.push(Break { line_end: before.end, next_start: after.start })
    }
  }

  breaks
}

// Returns where the first and the last letter or digit start. If there's none, the first is past
// the end.
fn outer_letters(text: Str) -> (Size, Size) {
  claim result.0 == text.size
    or rules.is_letter_or_digit(rules.char_at(text.bytes, result.0))
      and rules.is_letter_or_digit(rules.char_at(text.bytes, result.1))
  claim every at in 0..text.size {
    if rules.is_letter_or_digit(rules.char_at(text.bytes, at)) { result.0 <= at <= result.1 }
  }

  var first = 0
  while first < text.size and not is_letter_or_digit_at(text, first) { first += 1 }

  var last = text.size
  while first < last and not is_letter_or_digit_at(text, last) { last -= 1 }
  (first, last)
}

fn is_letter_or_digit_at(text: Str, at: Size) -> Bool {
  claim result == rules.is_letter_or_digit(rules.char_at(text.bytes, at))

  text.bytes.decode_char(at) is some((char, _)) and is_letter_or_digit(char)
}

// Whether one line may end with `before`, and the next start with `after`.
fn can_break(text: Str, before: Piece, after: Piece) -> Bool {
  proved require is_inside(before, text) and is_inside(after, text)
  claim if is_owed(text, before, after) { result }
  claim if result { spares_titles(text, after.start) }
  claim if result { spares_dash(text, before.end, after.start) }

  proof rules.no_dash_is_thai()
  if not spelling.can_cut(text, before.end) or not spelling.can_cut(text, after.start) {
    return false
  }

  last = role(char_before(text, before.end))
  if before.end < after.start {
    return match last.ends_at_space {
      :yes => role_at(text, after.start).starts_at_space
      :no => false
      :if_interrupted => dashes.is_cut_off(text, before.end) and dashes.starts_at(text, after.start)
    }
  }

  // Other scripts only break at spaces, whatever parts of them the dictionary knows.
  first = role_at(text, after.start)
  last.ends_unspaced and first.starts_unspaced and (last is :thai or first is :thai)
}

// Whether a line may end at a space. A speaker is interrupted if a dash cuts them off and the next
// one's dash follows, as in จะ-- - ไม่.
type MayEnd = yes | no | if_interrupted

// Whether a character may end or start a line, at a space and where there's none.
table Role | ends_at_space: MayEnd | starts_at_space: Bool | ends_unspaced: Bool
    | starts_unspaced: Bool {
  thai       | :yes            | true  | true  | true
  letter     | :yes            | true  | true  | true
  opener     | :no             | true  | false | true
  trailer    | :yes            | false | true  | false
  dash       | :if_interrupted | true  | false | false
  symbol     | :yes            | true  | false | false
  emoji_mark | :yes            | false | false | false
}

// Returns the role of the character that starts at `at`. The title ฯพณฯ starts like any Thai word,
// and no line starts inside it or inside ฯลฯ.
fn role_at(text: Str, at: Size) -> Role {
  proved require at < text.size and text.is_boundary(at)

  char = char_after(text, at)
  if char != 'ฯ' and not spelling.is_letter(char) { return role(char) }

  is_thai = spelling.is_letter_at(text, at) or spelling.starts_title(text, at)
  if is_thai and not spelling.is_inside_title(text, at) { :thai } else { :trailer }
}

fn role(char: Char) -> Role {
  claim if rules.is_letter(char) { result is :thai }
  claim if char == 'ฯ' { result is :trailer }
  claim (result is :dash) == rules.is_dash(char)

  if spelling.is_letter(char) { return :thai }
  if dashes.is_dash(char) { return :dash }
  if is_letter_or_digit(char) { return :letter }
  if char is 'ๆ' | 'ฯ' | '๚' | '๛' | '.' | ',' | '!' | '?' | ':' | ';' | '…' | '%' {
    return :trailer
  }

  // Unicode counts the variation selectors and the keycap as marks, but they end a symbol.
  if char is '\u{fe0e}' | '\u{fe0f}' | '\u{20e3}' { return :emoji_mark }

  match unicode.category(char) {
    :open_punctuation | :initial_punctuation => :opener
    :close_punctuation | :final_punctuation => :trailer
    :nonspacing_mark | :spacing_mark | :enclosing_mark => :trailer
    else => :symbol
  }
}

// Unicode calls ๆ and ฯ letters, but they only go with a word.
fn is_letter_or_digit(char: Char) -> Bool {
  if char is 'ๆ' | 'ฯ' { return false }
  spelling.is_letter(char) or unicode.is_letter(char) or unicode.is_digit(char)
}

// Whether an unknown stretch casts doubt on a break before the piece at `index`. The stretch's edge
// is only a guess, since the words beside it may be parts of the same name. So a place near it
// isn't used if the spelling says that it may be inside a syllable.
fn is_in_doubt(text: Str, pieces: [Piece], index: Size) -> Bool {
  proved require 0 < index < pieces.size
  proved require is_inside(pieces[index - 1], text) and is_inside(pieces[index], text)
  claim if pieces[index - 1].kind is :space {
    not result
  } else if pieces[index - 1].kind is :unknown or pieces[index].kind is :unknown {
    if rules.may_split_vowel(text.bytes, pieces[index].start) { result }
  } else if result {
    pieces[index - 1].kind is :word and is_excused(text, pieces, index)
  }

  (before, after) = (pieces[index - 1], pieces[index])
  at = after.start
  if before.kind is :space { return false }

  // If the word before were known, its last consonant would be known to end a syllable.
  if before.kind is :unknown and spelling.may_split_onset(text, at) { return true }
  if before.kind is :unknown or after.kind is :unknown {
    return spelling.is_doubtful(text, at)
      or is_stray_consonant(text, before)
      or is_stray_consonant(text, after)
  }

  // Two known words settle a doubtful place between them, unless either touches a stretch. Then
  // both may be parts of an unlisted word, as เห and มือ are of เหมือง.
  before.kind is :word
    and (pieces.get(index - 2)?.kind == :unknown or pieces.get(index + 1)?.kind == :unknown)
    and spelling.is_doubtful(text, at)
    and not spelling.has_own_vowel(text, at)
}

fn is_stray_consonant(text: Str, piece: Piece) -> Bool {
  proved require is_inside(piece, text)

  piece.kind is :unknown and spelling.is_lone_consonant(text[piece.start..piece.end])
}
