// Finds where a line of Thai subtitle text may break. Text is UTF-8, and positions count bytes.

// A panic would end the editor, along with any unsaved work.
must not panic

part src/promises, src/phrase_promises
part src/proofs/adding
part src/proofs/breaks_offered
part src/proofs/by_phrase
part src/proofs/drawn_out
part src/proofs/layout

import ./src/balance { Choice, Fit, Split, Width }
import ./src/breaks { Break }
import ./src/dictionary { Dictionary }
import ./src/input { Problem }
import ./src/phrase_rules
import ./src/phrasing { Candidate, Flaw }
import ./src/reading { Piece, Reading }
import ./src/rules

// The bytes of a text from `start` up to `end`, which isn't included.
pub data Span { start: Size, end: Size }

// What the dictionary makes of a text, at any width.
pub data Segments {
  // Where a line may break, in order.
  breaks: List<Break>,
  // The stretches of Thai letters that no known word accounts for, in order.
  unknown: List<Span>,
}

// How to show a subtitle at one width.
pub data Layout {
  fit: Fit,
  // The one or two lines to show, without the spaces around them. If the subtitle is too wide,
  // they're the narrowest that the allowed breaks give.
  lines: List<Span>,
  // Where a line may break, in order.
  breaks: List<Break>,
  // The best-balanced of `breaks`, even if the subtitle fits on one line or doesn't fit at all.
  best: Break?,
  // The stretches of Thai letters that no known word accounts for, in order.
  unknown: List<Span>,
}

// How to show a subtitle that's wrapped by phrase. Its lines needn't part at `layout.best`.
pub data PhraseLayout {
  layout: Layout,
  // Every flaw of the break between the lines, worst first. One line has none.
  flaws: List<Flaw>,
}

// Finds the allowed breaks and the unrecognized stretches of one line of text, without measuring.
export fn segment(dictionary: Dictionary, text: [u8]) -> Segments fails Problem {
  claim terminates
  claim succeeds == input.is_well_formed(text)
  claim if fails Problem(problem) { input.is_found_in(problem, text, 0) }
  claim if succeeds {
    every place in result.breaks { is_harmless(text, place, result.unknown) }
  }

  // A loanword such as เธรด keeps its vowel, whichever pairs the spelling rules list.
  claim if succeeds {
    every place in result.breaks {
      if rules.is_in_pair_with_ro(text, place.line_end) {
        every stretch in result.unknown {
          place.line_end != stretch.start and place.line_end != stretch.end
        }
      }
    }
  }

  claim if succeeds { reports_unknown(dictionary, text, result.unknown) }
  claim if succeeds { offers_breaks(dictionary, text, result) }
  claim if succeeds and text.utf8() is some(line) { follows(Reading(dictionary, line), result) }

  line = input.checked_line(text)
  parsed = Reading(dictionary, line)
  found = Segments { breaks: breaks.allowed_breaks(parsed), unknown: unknown_spans(parsed) }
  proof words_are_parted(dictionary, parsed, found.breaks, found.unknown)
  proof spaces_are_breaks(dictionary, parsed, found.breaks)
  found
}

// Fits a subtitle on one or two lines that are at most `max_width` wide. `measure` returns the
// width of a line, which is a part of `text`. It's called for the whole subtitle, and for both
// lines of each allowed break, since kerning keeps the widths of words from adding up.
export fn wrap(
  dictionary: Dictionary,
  text: [u8],
  max_width: F64,
  measure: fn(Str) -> F64,
) -> Layout fails Problem {
  claim if succeeds {
    every place in result.breaks { is_harmless(text, place, result.unknown) }
  }

  claim if succeeds { reports_unknown(dictionary, text, result.unknown) }
  claim if succeeds {
    segment(dictionary, text) == Segments { breaks: result.breaks, unknown: result.unknown }
  }

  claim if succeeds { (result.best is none) == result.breaks.is_empty() }
  claim if succeeds and result.best is some(place) { result.breaks.has(place) }
  claim if succeeds { text.utf8() is some(line) and shows_text(line, result) }
  claim if succeeds {
    text.utf8() is some(line) and is_balanced(line, result, measure)
  }

  claim if succeeds {
    text.utf8() is some(line) and has_true_fit(line, result, max_width, measure)
  }

  // A subtitle that's said to fit never runs off the screen.
  claim if succeeds and result.fit is not :too_wide {
    text.utf8() is some(line) and lines_fit(line, result, max_width, measure)
  }

  claim if succeeds { max_width >= 0.0 and input.is_well_formed(text) }
  claim if fails Problem(problem) {
    match problem {
      :bad_width => not (max_width >= 0.0)
      :bad_measurement => can_mismeasure(measure)
      else => input.is_found_in(problem, text, 0)
    }
  }

  subtitle = measured_subtitle(dictionary, text, max_width, measure)
  spec used = subtitle  // `layout` uses the subtitle up, and the proofs below still need it.
  layout = subtitle.layout(subtitle.balanced)
  proof best_is_balanced(used.parsed.text, layout, used.splits, used.balanced.split_index, measure)
  proof fit_is_true(
    used.parsed.text, layout, used.splits, used.balanced.split_index, used.whole_width, used.limit,
    measure,
  )
  layout
}

// Does what `wrap` does, but breaks where the flaws are mildest, and names them. A subtitle that
// fits on one line still takes two if it fits when it's parted at a change of speaker.
export fn wrap_by_phrase(
  dictionary: Dictionary,
  text: [u8],
  max_width: F64,
  measure: fn(Str) -> F64,
) -> PhraseLayout fails Problem {
  claim if succeeds {
    text.utf8() is some(line) and keeps_text(line, result.layout)
  }

  claim if succeeds {
    segment(dictionary, text)
      == Segments { breaks: result.layout.breaks, unknown: result.layout.unknown }
  }

  claim succeeds == (wrap(dictionary, text, max_width, measure) succeeds)
  claim if succeeds {
    agrees_with(result.layout, wrap(dictionary, text, max_width, measure))
  }

  claim if fails Problem(problem) {
    wrap(dictionary, text, max_width, measure) fails Problem(same) and same == problem
  }

  // A subtitle that's said to fit never runs off the screen.
  claim if succeeds and result.layout.fit is not :too_wide {
    text.utf8() is some(line) and lines_fit(line, result.layout, max_width, measure)
  }

  claim if succeeds {
    text.utf8() is some(line) and is_one_line_when_due(line, result.layout, max_width, measure)
  }

  claim if succeeds and text.utf8() is some(line) {
    breaks_at_speaker(line, result.layout, max_width, measure)
  }

  claim if succeeds and result.layout.lines.size == 1 { result.flaws.is_empty() }
  claim if succeeds and text.utf8() is some(line) {
    names_flaws(dictionary, Reading(dictionary, line), result, measure)
  }

  claim if succeeds and result.layout.fit is :two_lines and text.utf8() is some(line) {
    is_unbeaten(dictionary, Reading(dictionary, line), result.layout, max_width, measure)
  }

  subtitle = measured_subtitle(dictionary, text, max_width, measure)
  candidates = phrasing.judge(dictionary, subtitle.parsed, subtitle.allowed, subtitle.splits)
  choice = phrasing.choose(candidates, subtitle.balanced, subtitle.limit)
  shown = choice.shown()
  flaws: List<Flaw> = if shown is some(index) { candidates[index].flaws } else { [] }
  spec used = subtitle  // `layout` uses the subtitle up, and the proofs below still need it.
  found = PhraseLayout { layout: subtitle.layout(choice), flaws }
  proof shown_break_is_chosen(dictionary, used, candidates, shown, found, measure)
  proof shown_lines_fit(used, shown, found.layout, measure)
  proof one_line_is_due(dictionary, used, candidates, found.layout, measure)
  proof shown_break_changes_speaker(dictionary, used, candidates, shown, found.layout, measure)
  found
}

// What both ways of wrapping start from.
type Subtitle {
  parsed: Reading,
  allowed: List<Break>,
  // The text without the spaces around it.
  whole: Span,
  whole_width: Width,
  // The lines that each of `allowed` makes.
  splits: List<Split>,
  limit: Width,
  balanced: Choice,
}

fn measured_subtitle(
  dictionary: Dictionary,
  text: [u8],
  max_width: F64,
  measure: fn(Str) -> F64,
) -> Subtitle fails Problem {
  limit = Width.of(max_width) else fail :bad_width
  line = input.checked_line(text)
  parsed = Reading(dictionary, line)
  allowed = breaks.allowed_breaks(parsed)

  whole = without_outer_spaces(parsed)
  whole_width = measured(line, whole, measure)
  splits = measured_splits(line, whole, allowed, measure)
  balanced = balance.choose(whole_width, splits, limit)
  Subtitle { parsed, allowed, whole, whole_width, splits, limit, balanced }
}

// This takes the subtitle, so that its breaks move into the layout and aren't copied.
fn Subtitle.layout(take self, choice: Choice) -> Layout {
  proved require if @balanced.split_index is some(index) { index < @allowed.size }
  proved require if choice.split_index is some(index) { index < @allowed.size }

  best = @balanced.split_index.map(index => @allowed[index])
  lines: List<Span> = if choice.shown() is some(index) {
    [@whole.before(@allowed[index]), @whole.after(@allowed[index])]
  } else {
    [@whole]
  }

  unknown = unknown_spans(@parsed)
  Layout { fit: choice.fit, lines, breaks: @allowed, best, unknown }
}

fn unknown_spans(parsed: Reading) -> List<Span> {
  claim are_runs_of_letters(parsed.text, result) and miss_words(result, parsed.pieces)
  claim every span in result {
    any piece in parsed.pieces {
      piece.kind is :unknown and piece.start == span.start and piece.end == span.end
    }
  }

  claim total_size(result) == reading.unknown_size(parsed.pieces)
  claim result.is_empty() == every piece in parsed.pieces { piece.kind is not :unknown }
  claim every at in 0..parsed.text.size {
    if rules.is_letter_at(parsed.text.bytes, at) {
      is_in_span(result, at)
        != any piece in parsed.pieces { piece.kind is :word and piece.start <= at < piece.end }
    }
  }

  proof reading.pieces_hold_every_byte(parsed.pieces, parsed.text.size)
  proof reading.leftovers_are_apart(parsed.pieces, parsed.text.size)
  parsed.pieces
    .filter(piece => piece.kind is :unknown)
    .map(piece => Span { start: piece.start, end: piece.end })
}

fn without_outer_spaces(parsed: Reading) -> Span {
  claim result.start <= result.end
    and parsed.text.is_boundary(result.start)
    and parsed.text.is_boundary(result.end)
  claim every piece in parsed.pieces {
    piece.kind is :space or result.start <= piece.start and piece.end <= result.end
  }

  claim rules.is_trimmed(parsed.text, result.start, result.end)

  proof reading.pieces_hold_every_byte(parsed.pieces, parsed.text.size)
  first = parsed.pieces.first_where(piece => piece.kind is not :space)
    else return Span { start: 0, end: 0 }
  last = parsed.pieces.last_where(piece => piece.kind is not :space) else panic("there's a first")
  Span { start: first.start, end: last.end }
}

fn Span.before(self, place: Break) -> Span { Span { start: @start, end: place.line_end } }

fn Span.after(self, place: Break) -> Span { Span { start: place.next_start, end: @end } }

fn measured_splits(text: Str, whole: Span, allowed: [Break], measure: fn(Str) -> F64) -> List<Split>
    fails Problem {
  proved require text.is_boundary(whole.start) and text.is_boundary(whole.end)
  proved require every place in allowed {
    whole.start <= place.line_end <= place.next_start <= whole.end
      and text.is_boundary(place.line_end)
      and text.is_boundary(place.next_start)
  }

  claim if succeeds { result.size == allowed.size }
  claim if succeeds { are_measured(result, text, whole, allowed, measure) }
  claim if fails Problem(problem) { problem is :bad_measurement and can_mismeasure(measure) }

  allowed.map(place => Split {
    top: measured(text, whole.before(place), measure),
    bottom: measured(text, whole.after(place), measure),
    is_at_space: place.line_end < place.next_start,
  })
}

fn measured(text: Str, span: Span, measure: fn(Str) -> F64) -> Width fails Problem {
  proved require span.start <= span.end
    and text.is_boundary(span.start)
    and text.is_boundary(span.end)

  Width.of(measure(text[span.start..span.end])) else fail :bad_measurement
}
