// Why a choice among measured splits is the right choice among the breaks that they came from.
//
// What `measure` returned is a premise of each claim here, and never a `require`. A release has to
// prove a `require` for any callback, and the editor's may give one line two different widths.

part of thaibreak

// Each split has the widths of the two lines that the break at the same index makes.
spec fn are_measured(
  splits: [Split],
  text: Str,
  whole: Span,
  allowed: [Break],
  measure: fn(Str) -> F64,
) -> Bool {
  splits.size == allowed.size and every i in 0..splits.size {
    identical(splits[i].top, width(text, whole.start, allowed[i].line_end, measure))
      and identical(splits[i].bottom, width(text, allowed[i].next_start, whole.end, measure))
      and splits[i].is_at_space == (allowed[i].line_end != allowed[i].next_start)
  }
}

proof fn best_is_balanced(
  text: Str,
  layout: Layout,
  splits: [Split],
  best: Size?,
  measure: fn(Str) -> F64,
) {
  require breaks.are_in_order(layout.breaks),
    every place in layout.breaks { place.line_end <= place.next_start }
  require (best is none) == (layout.best is none)
  require if best is some(index) {
    index < splits.size
      and layout.best == layout.breaks[index]
      and every i, other in splits { i == index or balance.wins(splits[index], other, index < i) }
  }

  claim if are_measured(splits, text, extent(layout), layout.breaks, measure) {
    is_balanced(text, layout, measure)
  }
}

proof fn fit_is_true(
  text: Str,
  layout: Layout,
  splits: [Split],
  best: Size?,
  whole_width: Width,
  limit: Width,
  measure: fn(Str) -> F64,
) {
  require (layout.fit is :one_line) == (whole_width <= limit)
  require (layout.fit is :too_wide)
    == (whole_width > limit and every split in splits { not balance.is_within(split, limit) })
  require if layout.fit is :one_line { layout.lines.size == 1 }
  require if layout.fit is :two_lines {
    best is some(index)
      and index < splits.size
      and balance.is_within(splits[index], limit)
      and layout.lines.size == 2
      and layout.lines[0].end == layout.breaks[index].line_end
      and layout.lines[1].start == layout.breaks[index].next_start
  }

  claim if are_measured(splits, text, extent(layout), layout.breaks, measure)
      and identical(whole_width, width(text, extent(layout).start, extent(layout).end, measure)) {
    has_true_fit(text, layout, limit, measure)
      and (layout.fit is :too_wide or lines_fit(text, layout, limit, measure))
  }
}
