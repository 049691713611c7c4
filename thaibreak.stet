// Finds where a line of Thai subtitle text may break. Text is UTF-8, and positions count bytes.

import ./src/breaks { Break }
import ./src/dictionary { Dictionary }
import ./src/input { Problem }
import ./src/reading

// The bytes of a text from `start` up to `end`, which isn't included.
pub data Span { start: Size, end: Size }

// What the dictionary makes of a text, at any width.
pub data Segments {
  // Where a line may break, in order.
  breaks: List<Break>,
  // The stretches of Thai letters that no known word accounts for, in order.
  unknown: List<Span>,
}

// Finds the allowed breaks and the unrecognized stretches of one line of text, without measuring.
export fn segment(dictionary: Dictionary, text: [u8]) -> Segments fails Problem {
  line = input.checked_line(text)
  pieces = reading.read_pieces(dictionary, line)
  Segments {
    breaks: breaks.allowed_breaks(line, pieces),
    unknown: pieces
      .filter(piece => piece.kind is :unknown)
      .map(piece => Span { start: piece.start, end: piece.end }),
  }
}
