// The terms of the claims on `segment` and `wrap`.

part of thaibreak

// The stretches hold only Thai letters, and all of those that are in no listed word. They're in
// order and don't touch. There are none exactly when the text can be read with known words alone.
spec fn reports_unknown(dictionary: Dictionary, text: [u8], unknown: [Span]) -> Bool {
  text.utf8() is some(line)
    and unknown.is_empty() == reading.is_readable(dictionary, line, 0)
    and are_runs_of_letters(line, unknown)
    and every at in 0..text.size {
      if rules.is_letter_at(text, at) {
        is_in_span(unknown, at) or is_in_listed_word(dictionary, line, at)
      }
    }
}

spec fn is_in_span(spans: [Span], at: Int) -> Bool {
  any span in spans { span.start <= at < span.end }
}

spec fn are_runs_of_letters(text: Str, spans: [Span]) -> Bool {
  (every span in spans {
    span.start < span.end
      and text.is_boundary(span.start)
      and text.is_boundary(span.end)
      and every at in span.start..span.end {
        if text.is_boundary(at) { rules.is_letter_at(text.bytes, at) }
      }
  })
    and every j in 0..spans.size {
      every i in 0..j { spans[i].end < spans[j].start }
    }
}

spec fn is_in_listed_word(dictionary: Dictionary, text: Str, at: Int) -> Bool {
  any start in 0..=at {
    any end in at + 1..=text.size { reading.is_known(dictionary, text, start, end) }
  }
}

spec fn is_harmless(text: [u8], place: Break, unknown: [Span]) -> Bool {
  breaks.keeps_vowels(text, place)
    and text.utf8() is some(line)
    and breaks.drops_only_spaces(line, place)
    and every stretch in unknown { breaks.avoids(place, stretch.start, stretch.end) }
}
