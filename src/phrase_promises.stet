// The terms of the claims on `wrap_by_phrase`.

part of thaibreak

// It has the same breaks, best break and stretches as `balanced`. It's too wide just when that is,
// and has the same lines unless it fits on two.
spec fn agrees_with(layout: Layout, balanced: Layout) -> Bool {
  layout.breaks == balanced.breaks
    and layout.best == balanced.best
    and layout.unknown == balanced.unknown
    and (layout.fit is :too_wide) == (balanced.fit is :too_wide)
    and (layout.fit is :two_lines or layout.lines == balanced.lines)
}

// The lines are the text without the spaces around it. If there are two, an allowed break parts
// them.
spec fn keeps_text(text: Str, layout: Layout) -> Bool {
  rules.is_trimmed(text, extent(layout).start, extent(layout).end)
    and if layout.fit is :one_line or layout.breaks.is_empty() {
      layout.lines.size == 1 and layout.fit is not :two_lines
    } else {
      any place in layout.breaks { parts_lines(layout, place) }
    }
}

spec fn parts_lines(layout: Layout, place: Break) -> Bool {
  layout.lines.size == 2
    and layout.lines[0].end == place.line_end
    and layout.lines[1].start == place.next_start
}

// It takes one line just when that fits and no change of speaker does.
spec fn is_one_line_when_due(
  text: Str,
  layout: Layout,
  max_width: F64,
  measure: fn(Str) -> F64,
) -> Bool {
  opaque

  whole = extent(layout)
  (layout.fit is :one_line)
    == (width(text, whole.start, whole.end, measure) <= max_width
      and not speakers_fit(text, layout, max_width, measure))
}

// If a change of speaker fits, the lines part at one.
spec fn breaks_at_speaker(
  text: Str,
  layout: Layout,
  max_width: F64,
  measure: fn(Str) -> F64,
) -> Bool {
  opaque

  if speakers_fit(text, layout, max_width, measure) {
    any place in layout.breaks {
      parts_lines(layout, place) and phrase_rules.changes_speaker(text, place)
    }
  }
}

spec fn speakers_fit(text: Str, layout: Layout, max_width: F64, measure: fn(Str) -> F64) -> Bool {
  whole = extent(layout)
  any place in layout.breaks {
    phrase_rules.changes_speaker(text, place)
      and width(text, whole.start, place.line_end, measure) <= max_width
      and width(text, place.next_start, whole.end, measure) <= max_width
  }
}

// The flaws are just those of the break between the lines.
spec fn names_flaws(
  dictionary: Dictionary,
  parsed: Reading,
  found: PhraseLayout,
  measure: fn(Str) -> F64,
) -> Bool {
  opaque

  every place in found.layout.breaks {
    if parts_lines(found.layout, place) {
      candidate_at(dictionary, parsed, found.layout, place, measure) is some(shown)
        and found.flaws == shown.flaws
    }
  }
}

// No allowed break that fits beats the one between the lines.
spec fn is_unbeaten(
  dictionary: Dictionary,
  parsed: Reading,
  layout: Layout,
  max_width: F64,
  measure: fn(Str) -> F64,
) -> Bool {
  opaque

  every place in layout.breaks {
    every other in layout.breaks {
      if parts_lines(layout, place) {
        candidate_at(dictionary, parsed, layout, place, measure) is some(shown)
          and candidate_at(dictionary, parsed, layout, other, measure) is some(rival)
          and if balance.is_within(rival.split, max_width) {
            not phrase_rules.beats(rival, shown, other.line_end < place.line_end)
          }
      }
    }
  }
}

// What the rules say about a break, or none if either of its lines has no proper width.
spec fn candidate_at(
  dictionary: Dictionary,
  parsed: Reading,
  layout: Layout,
  place: Break,
  measure: fn(Str) -> F64,
) -> Candidate? {
  split = try split_at(parsed.text, extent(layout), place, measure)
  is_dialogue = phrase_rules.is_dialogue(parsed.text, layout.breaks)
  phrase_rules.judged(dictionary, parsed, is_dialogue, place, split)
}
