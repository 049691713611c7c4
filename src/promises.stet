// The terms of the claims on `segment` and `wrap`.

part of thaibreak

// The stretches hold only Thai letters, and all of those that are in no listed word. They're in
// order and don't touch. Some reading leaves that many letters out and none leaves fewer, and there
// are no stretches exactly when some reading leaves none out. That's so if the text can be read
// with known words alone, and otherwise takes a consonant that comes three times running.
spec fn reports_unknown(dictionary: Dictionary, text: [u8], unknown: [Span]) -> Bool {
  opaque

  text.utf8() is some(line)
    and unknown.is_empty() == reading.can_leave_fewer(dictionary, line, 0, 1)
    and (if reading.is_readable(dictionary, line, 0) { unknown.is_empty() })
    and (if unknown.is_empty() {
      reading.is_readable(dictionary, line, 0) or rules.has_triple(text)
    })
    and not reading.can_leave_fewer(dictionary, line, 0, total_size(unknown) / 3)
    and reading.can_leave_fewer(dictionary, line, 0, total_size(unknown) / 3 + 1)
    and are_runs_of_letters(line, unknown)
    and every at in 0..text.size {
      if rules.is_letter_at(text, at) {
        is_in_span(unknown, at) or is_in_listed_word(dictionary, line, at)
      }
    }
}

spec fn total_size(spans: [Span]) -> Int { spans.sum(span => span.end - span.start) }

spec fn is_in_span(spans: [Span], at: Int) -> Bool {
  any span in spans { span.start <= at < span.end }
}

spec fn are_runs_of_letters(text: Str, spans: [Span]) -> Bool {
  opaque

  (every span in spans {
    span.start < span.end
      and text.is_boundary(span.start)
      and text.is_boundary(span.end)
      and every at in span.start..span.end {
        if text.is_boundary(at) { rules.is_letter_at(text.bytes, at) }
      }
  })
    and every j in 0..spans.size {
      every i in 0..j { spans[i].end < spans[j].start }
    }
}

spec fn is_in_listed_word(dictionary: Dictionary, text: Str, at: Int) -> Bool {
  any start in 0..=at {
    any end in at + 1..=text.size { reading.is_word(dictionary, text, start, end) }
  }
}

spec fn is_harmless(text: [u8], place: Break, unknown: [Span]) -> Bool {
  text.utf8() is some(line)
    and breaks.keeps_spelling(line, place)
    and breaks.drops_only_spaces(line, place)
    and breaks.fills_both_lines(line, place)
    and breaks.spares_titles(line, place.next_start)
    and breaks.spares_dash(line, place.line_end, place.next_start)
    and every stretch in unknown {
      breaks.avoids(place, stretch.start, stretch.end)
        and breaks.spares_vowel(line, place, stretch.start, stretch.end)
    }
}

// The breaks are in order, and none that a reader is sure to expect is missing.
spec fn offers_breaks(dictionary: Dictionary, text: [u8], found: Segments) -> Bool {
  text.utf8() is some(line)
    and breaks.are_in_order(found.breaks)
    and parts_words(dictionary, line, found.breaks, found.unknown)
    and breaks_at_spaces(dictionary, line, found.breaks)
}

// The breaks part the reading's words and fall inside none. The stretches hold just the letters
// that those words leave out.
spec fn follows(parsed: Reading, found: Segments) -> Bool {
  breaks.offers_breaks_before(parsed, found.breaks, parsed.pieces.size)
    and miss_words(found.unknown, parsed.pieces)
    and total_size(found.unknown) == reading.unknown_size(parsed.pieces)
    and every piece in parsed.pieces {
      piece.kind is not :word
        or every place in found.breaks { breaks.avoids(place, piece.start, piece.end) }
    }
}

spec fn miss_words(spans: [Span], pieces: [Piece]) -> Bool {
  opaque

  every span in spans {
    every piece in pieces {
      piece.kind is not :word or span.end <= piece.start or piece.end <= span.start
    }
  }
}

// Recognized Thai letters that run from one break to the next are a single listed word, which may
// be drawn out, unless they may be a part of an unlisted one.
spec fn parts_words(dictionary: Dictionary, text: Str, allowed: [Break], unknown: [Span]) -> Bool {
  opaque

  every end in 1..=text.size {
    every start in 0..end {
      if is_unbroken_part(text, allowed, start, end) and is_recognized(text, unknown, start, end) {
        reading.is_word(dictionary, text, start, end) or may_be_unlisted(text, unknown, start, end)
      }
    }
  }
}

// These bytes touch an unrecognized stretch, and have a place inside them that may be in a vowel.
spec fn may_be_unlisted(text: Str, unknown: [Span], start: Int, end: Int) -> Bool {
  (is_in_span(unknown, start - 1) or is_in_span(unknown, end))
    and any at in start + 1..end { rules.may_be_in_doubt(text.bytes, at) }
}

// These bytes run from a break or the text's start to the next break or the text's end.
spec fn is_unbroken_part(text: Str, allowed: [Break], start: Int, end: Int) -> Bool {
  (start == 0 or any place in allowed { place.next_start == start })
    and (end == text.size or any place in allowed { place.line_end == end })
    and every place in allowed { breaks.avoids(place, start, end) }
}

spec fn is_recognized(text: Str, unknown: [Span], start: Int, end: Int) -> Bool {
  every at in start..end {
    if text.is_boundary(at) {
      rules.is_letter_at(text.bytes, at) and not is_in_span(unknown, at)
    }
  }
}

// Spaces between two Thai letters are a break, unless the spelling forbids it or a listed word has
// them inside it.
spec fn breaks_at_spaces(dictionary: Dictionary, text: Str, allowed: [Break]) -> Bool {
  opaque

  every end in 1..text.size {
    every start in 0..end {
      if is_gap(dictionary, text, start, end) { breaks.has_break(allowed, start, end) }
    }
  }
}

spec fn is_gap(dictionary: Dictionary, text: Str, start: Int, end: Int) -> Bool {
  breaks.joins_letters(text, start, end) and every at in start..end {
    if text.is_boundary(at) {
      rules.is_space(rules.char_at(text.bytes, at)) and not is_in_listed_word(dictionary, text, at)
    }
  }
}

// The lines are the text without the spaces around it. They're parted at the best break, unless one
// line fits or there's no break.
spec fn shows_text(text: Str, layout: Layout) -> Bool {
  lines = layout.lines[..]
  if layout.fit is not :one_line and layout.best is some(place) {
    lines.size == 2
      and rules.is_trimmed(text, lines[0].start, lines[1].end)
      and lines[0].end == place.line_end
      and lines[1].start == place.next_start
      and every line in lines {
        line.start < line.end and rules.has_no_outer_space(text.bytes, line.start, line.end)
      }
  } else {
    lines.size == 1 and rules.is_trimmed(text, lines[0].start, lines[0].end)
  }
}

// No other break is better balanced than the best one, or wins a tie with it.
spec fn is_balanced(text: Str, layout: Layout, measure: fn(Str) -> F64) -> Bool {
  opaque

  best = layout.best else return true
  every other in layout.breaks {
    split_at(text, extent(layout), best, measure) is some(best_split)
      and split_at(text, extent(layout), other, measure) is some(other_split)
      and (other == best or balance.wins(best_split, other_split, best.line_end < other.line_end))
  }
}

// It takes one line if that fits, and else two lines if any break makes two that fit.
spec fn has_true_fit(text: Str, layout: Layout, max_width: F64, measure: fn(Str) -> F64) -> Bool {
  opaque

  whole = extent(layout)
  if width(text, whole.start, whole.end, measure) <= max_width { return layout.fit is :one_line }

  fits = any place in layout.breaks {
    width(text, whole.start, place.line_end, measure) <= max_width
      and width(text, place.next_start, whole.end, measure) <= max_width
  }

  if fits { layout.fit is :two_lines } else { layout.fit is :too_wide }
}

spec fn lines_fit(text: Str, layout: Layout, max_width: F64, measure: fn(Str) -> F64) -> Bool {
  opaque

  every line in layout.lines { width(text, line.start, line.end, measure) <= max_width }
}

spec fn can_mismeasure(measure: fn(Str) -> F64) -> Bool {
  any line: Str { not (measure(line) >= 0.0) }
}

// The two lines that a break makes of `whole`, or none if either has no proper width.
spec fn split_at(text: Str, whole: Span, place: Break, measure: fn(Str) -> F64) -> Split? {
  Split {
    top: try Width.of(width(text, whole.start, place.line_end, measure)),
    bottom: try Width.of(width(text, place.next_start, whole.end, measure)),
    is_at_space: place.line_end != place.next_start,
  }
}

// From the start of the first line to the end of the last.
spec fn extent(layout: Layout) -> Span {
  if layout.lines.is_empty() { return Span { start: 0, end: 0 } }
  Span { start: layout.lines[0].start, end: layout.lines[layout.lines.size - 1].end }
}

// What `measure` says of a part of the text. It's NaN, which never fits, if there's no such part.
spec fn width(text: Str, start: Int, end: Int, measure: fn(Str) -> F64) -> F64 {
  is_part = 0 <= start <= end and text.is_boundary(start) and text.is_boundary(end)
  if is_part { measure(text[start..end]) } else { 0.0 / 0.0 }
}
