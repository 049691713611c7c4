// Why a choice among candidates is the right choice among the breaks that they came from. As in
// layout.stet, what `measure` returned is a premise of each claim, and never a `require`.

part of thaibreak

spec fn Subtitle.is_measured(self, measure: fn(Str) -> F64) -> Bool {
  are_measured(@splits, @parsed.text, @whole, @allowed, measure)
    and identical(@whole_width, width(@parsed.text, @whole.start, @whole.end, measure))
}

// The breaks are in order, so only the chosen one parts the lines, and an earlier break has a lower
// index.
proof fn shown_break_is_chosen(
  dictionary: Dictionary,
  subtitle: Subtitle,
  candidates: [Candidate],
  shown: Size?,
  found: PhraseLayout,
  measure: fn(Str) -> F64,
) {
  require phrasing.are_judged(
    candidates, dictionary, subtitle.parsed, subtitle.allowed, subtitle.splits,
  )
  require found.layout.breaks == subtitle.allowed, extent(found.layout) == subtitle.whole
  require breaks.are_in_order(subtitle.allowed),
    every place in subtitle.allowed { place.line_end <= place.next_start }
  require if shown is some(index) {
    index < candidates.size
      and parts_lines(found.layout, subtitle.allowed[index])
      and found.flaws == candidates[index].flaws
  } else {
    found.layout.lines.size == 1
  }

  claim if subtitle.is_measured(measure) {
    names_flaws(dictionary, subtitle.parsed, found, measure)
  }

  claim if subtitle.is_measured(measure)
      and shown is some(index)
      and phrasing.is_best_that_fits(candidates, index, subtitle.limit) {
    is_unbeaten(dictionary, subtitle.parsed, found.layout, subtitle.limit, measure)
  }

  if shown is some(index) {
    prove every i, place in subtitle.allowed {
      parts_lines(found.layout, place) == (i == index)
        and (place.line_end < subtitle.allowed[index].line_end) == (i < index)
    }
  }
}

proof fn one_line_is_due(
  dictionary: Dictionary,
  subtitle: Subtitle,
  candidates: [Candidate],
  layout: Layout,
  measure: fn(Str) -> F64,
) {
  require phrasing.are_judged(
    candidates, dictionary, subtitle.parsed, subtitle.allowed, subtitle.splits,
  )
  require layout.breaks == subtitle.allowed, extent(layout) == subtitle.whole
  require (layout.fit is :one_line)
    == (subtitle.whole_width <= subtitle.limit
      and not phrasing.can_part_speakers(candidates, subtitle.limit))
  claim if subtitle.is_measured(measure) {
    is_one_line_when_due(subtitle.parsed.text, layout, subtitle.limit, measure)
  }
}

proof fn shown_break_changes_speaker(
  dictionary: Dictionary,
  subtitle: Subtitle,
  candidates: [Candidate],
  shown: Size?,
  layout: Layout,
  measure: fn(Str) -> F64,
) {
  require phrasing.are_judged(
    candidates, dictionary, subtitle.parsed, subtitle.allowed, subtitle.splits,
  )
  require layout.breaks == subtitle.allowed, extent(layout) == subtitle.whole
  require if phrasing.can_part_speakers(candidates, subtitle.limit) {
    shown is some(index)
      and index < candidates.size
      and candidates[index].changes_speaker
      and parts_lines(layout, subtitle.allowed[index])
  }

  claim if subtitle.is_measured(measure) {
    breaks_at_speaker(subtitle.parsed.text, layout, subtitle.limit, measure)
  }
}

proof fn shown_lines_fit(
  subtitle: Subtitle,
  shown: Size?,
  layout: Layout,
  measure: fn(Str) -> F64,
) {
  require extent(layout) == subtitle.whole
  require layout.fit is :too_wide
    or if shown is some(index) {
      index < subtitle.allowed.size
        and index < subtitle.splits.size
        and parts_lines(layout, subtitle.allowed[index])
        and balance.is_within(subtitle.splits[index], subtitle.limit)
    } else {
      layout.lines.size == 1 and subtitle.whole_width <= subtitle.limit
    }

  claim if subtitle.is_measured(measure) and layout.fit is not :too_wide {
    lines_fit(subtitle.parsed.text, layout, subtitle.limit, measure)
  }
}
