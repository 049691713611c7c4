// Why the breaks between a reading's pieces are the ones that a reader of the text expects.

part of thaibreak

// What `Reading.new` and `allowed_breaks` claim.
spec fn is_broken_up(dictionary: Dictionary, parsed: Reading, allowed: [Break]) -> Bool {
  (every piece in parsed.pieces {
    if piece.kind is :word {
      reading.is_word(dictionary, parsed.text, piece.start, piece.end)
    }
  })
    and breaks.offers_breaks_before(parsed, allowed, parsed.pieces.size)
    and every place in allowed {
      (any piece in parsed.pieces { piece.end == place.line_end })
        and (any piece in parsed.pieces { piece.start == place.next_start })
        and breaks.spares_titles(parsed.text, place.next_start)
    }
}

proof fn words_are_parted(
  dictionary: Dictionary,
  parsed: Reading,
  allowed: [Break],
  unknown: [Span],
) {
  require is_broken_up(dictionary, parsed, allowed)
  require every piece in parsed.pieces {
    if piece.kind is :unknown {
      is_in_span(unknown, piece.start) and is_in_span(unknown, piece.end - 1)
    }
  }

  claim parts_words(dictionary, parsed.text, allowed, unknown)

  prove every end in 1..=parsed.text.size {
    every start in 0..end {
      if is_unbroken_part(parsed.text, allowed, start, end)
          and is_recognized(parsed.text, unknown, start, end) {
        reading.is_word(dictionary, parsed.text, start, end)
          or may_be_unlisted(parsed.text, unknown, start, end)
      }
    }
  } by {
    part_is_one_word(dictionary, parsed, allowed, unknown, start, end)
  }
}

// The part starts with a word. If that ended early, another would follow, with a break between
// them unless it's excused.
proof fn part_is_one_word(
  dictionary: Dictionary,
  parsed: Reading,
  allowed: [Break],
  unknown: [Span],
  start: Int,
  end: Int,
) {
  require is_broken_up(dictionary, parsed, allowed)
  require every piece in parsed.pieces {
    if piece.kind is :unknown {
      is_in_span(unknown, piece.start) and is_in_span(unknown, piece.end - 1)
    }
  }

  require 0 <= start < end <= parsed.text.size
  require is_unbroken_part(parsed.text, allowed, start, end),
    is_recognized(parsed.text, unknown, start, end)
  claim reading.is_word(dictionary, parsed.text, start, end)
    or may_be_unlisted(parsed.text, unknown, start, end)

  (text, pieces) = (parsed.text, parsed.pieces[..])
  prove any piece in pieces { piece.start == start }
  if pieces.find_where(piece => piece.start == start) is some(i) {
    prove pieces[i].kind is :word
    if pieces[i].end < end {
      prove i + 1 < pieces.size and pieces[i + 1].start == pieces[i].end
      prove pieces[i + 1].kind is :word
      reading.letter_ends_at(text, start, pieces[i].end)

      // A part that's all letters can't hold the title's first ฯ, and no break follows that ฯ.
      prove not rules.is_inside_title(text.bytes, start)
      prove not rules.is_inside_title(text.bytes, pieces[i].end) by {
        if start < pieces[i].end - 3 { reading.letter_ends_at(text, start, pieces[i].end - 3) }
      }

      prove breaks.is_owed(text, pieces[i], pieces[i + 1])

      // The owed break is either excused by a stretch at one end of the part, or it's there.
      if breaks.is_excused(text, pieces, i + 1) {
        prove pieces[i + 1].end <= end
        prove if i + 2 < pieces.size and pieces[i + 2].kind is :unknown {
          pieces[i + 2].start == end
        }

        prove may_be_unlisted(text, unknown, start, end)
      } else {
        prove breaks.has_break(allowed, pieces[i].end, pieces[i].end)
      }
    }
  }
}

proof fn spaces_are_breaks(dictionary: Dictionary, parsed: Reading, allowed: [Break]) {
  require is_broken_up(dictionary, parsed, allowed)
  claim breaks_at_spaces(dictionary, parsed.text, allowed)

  prove every end in 1..parsed.text.size {
    every start in 0..end {
      if is_gap(dictionary, parsed.text, start, end) { breaks.has_break(allowed, start, end) }
    }
  } by {
    gap_is_one_piece(dictionary, parsed, allowed, start, end)
  }
}

// The piece that holds the first space is a run of spaces, and it stops at the letter on each side.
proof fn gap_is_one_piece(
  dictionary: Dictionary,
  parsed: Reading,
  allowed: [Break],
  start: Int,
  end: Int,
) {
  require is_broken_up(dictionary, parsed, allowed)
  require 0 <= start < end < parsed.text.size, is_gap(dictionary, parsed.text, start, end)
  claim breaks.has_break(allowed, start, end)

  (text, pieces) = (parsed.text, parsed.pieces[..])
  reading.pieces_hold_every_byte(pieces, text.size)  // So this search finds one.
  if pieces.find_where(piece => piece.start <= start < piece.end) is some(i) {
    prove not is_in_listed_word(dictionary, text, start)
    prove pieces[i].kind is :space
    prove text.is_boundary(start - 3)
      and not text.is_boundary(start - 2)
      and not text.is_boundary(start - 1)

    // If the run stopped early, another would follow it, and two runs of spaces never touch.
    prove if pieces[i].end < end { pieces[i + 1].kind is :space }
  }
}
