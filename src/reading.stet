// Splits a text into words and what's left between them.

import ./dictionary { Dictionary }
import ./input
import ./spelling

// A piece is one known word, or a whole run of unknown Thai letters, of spaces, or of anything
// else.
pub type Kind = word | unknown | space | other

pub data Piece { kind: Kind, start: Size, end: Size }

// Returns the best reading of the text. That's the one that leaves the fewest Thai letters out of
// known words, then the one with the fewest words, and then the one whose earlier words are longer.
pub fn read_pieces(dictionary: Dictionary, text: Str) -> List<Piece> {
  plan = best_steps(dictionary, text)
  var pieces = List<Piece>(), at = 0
  while at < text.size {
    Step { end, is_word, .. } = plan[at]
    kind: Kind = if is_word { :word } else { leftover_kind(text, at) }
    if kind != :word and edit pieces.last() is some(last) and last.kind == kind {
      last.end = end
    } else {
      pieces.push(Piece { kind, start: at, end })
    }

    at = end
  }

  pieces
}

// How the best reading from some position begins, which is with a word or with one leftover
// character, and what that whole reading costs.
type Step { end: Size, is_word: Bool, unknown_letters: Size, step_count: Size }

fn Step.beats(self, other: Step) -> Bool {
  (@unknown_letters, @step_count, -@end, not @is_word)
    < (other.unknown_letters, other.step_count, -other.end, not other.is_word)
}

// Returns the best step from each position where a character starts. It works back from the end,
// so that each word is judged by the best that can follow it.
fn best_steps(dictionary: Dictionary, text: Str) -> List<Step> {
  finish = Step { end: text.size, is_word: false, unknown_letters: 0, step_count: 0 }
  var plan = List.filled(text.size + 1, finish)
  for at in reverse 0..text.size {
    (_, char_size) = text.bytes.decode_char(at) else continue
    unknown_letters = if spelling.is_letter_at(text, at) { 1 } else { 0 }
    var best = step_to(plan, at + char_size, false, unknown_letters)
    if spelling.can_cut(text, at) {
      for size in dictionary.sizes {
        if size <= text.size - at and ends_word(dictionary, text, at, at + size) {
          step = step_to(plan, at + size, true, 0)
          if step.beats(best) { best = step }
        }
      }
    }

    plan[at] = best
  }

  plan
}

fn step_to(plan: [Step], end: Size, is_word: Bool, unknown_letters: Size) -> Step {
  Step {
    end,
    is_word,
    unknown_letters: unknown_letters + plan[end].unknown_letters,
    step_count: 1 + plan[end].step_count,
  }
}

fn ends_word(dictionary: Dictionary, text: Str, start: Size, end: Size) -> Bool {
  text.is_boundary(end) and dictionary.has(text.bytes[start..end]) and spelling.can_cut(text, end)
}

fn leftover_kind(text: Str, at: Size) -> Kind {
  if spelling.is_letter_at(text, at) { return :unknown }
  if text.bytes.decode_char(at) is some((char, _)) and input.is_space(char) {
    :space
  } else {
    :other
  }
}
