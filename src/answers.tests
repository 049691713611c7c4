// Puts the library's answers in the form that tests expect them in. A bar marks an allowed break,
// and a slash parts two lines.

import ../thaibreak { segment, wrap, wrap_by_phrase, Layout }
import ./balance { Fit }
import ./breaks { Break }
import ./dictionary { Dictionary }
import ./phrasing { Flaw }
import ./samples

// Measures as the demo does. Every character takes a column, even a zero-width space, apart from
// the Thai marks that sit above or below a letter.
pub fn columns(line: Str) -> F64 { F64(line.char_list().count(char => not is_stacked(char))) }

fn is_stacked(char: Char) -> Bool {
  char is '\u{e31}' | '\u{e34}'..='\u{e3a}' | '\u{e47}'..='\u{e4e}'
}

// Returns the text with a bar in place of each of these breaks and the spaces that it drops.
pub fn with_bars(text: Str, places: [Break]) -> Text {
  var marked = "", start = 0
  for place in places {
    marked.add("{text[start..place.line_end]}|")
    start = place.next_start
  }

  marked + text[start..]
}

pub fn shown_breaks(dictionary: Dictionary, text: Str) -> Text {
  with_bars(text, segment(dictionary, text).breaks)
}

pub fn shown_lines(text: Str, layout: Layout) -> Text {
  layout.lines.map(line => text[line.start..line.end]).join("/")
}

pub fn segmented(text: Str) -> (Text, List<Text>) {
  segmented_with(samples.sample_dictionary(), text)
}

// Returns the breaks, and the stretches that are reported.
pub fn segmented_with(dictionary: Dictionary, text: Str) -> (Text, List<Text>) {
  found = segment(dictionary, text)
  (with_bars(text, found.breaks), found.unknown.map(span => copy text[span.start..span.end]))
}

pub fn wrapped(text: Str, max_width: F64) -> (Fit, Text) {
  wrapped_with(samples.sample_dictionary(), text, max_width)
}

pub fn wrapped_with(dictionary: Dictionary, text: Str, max_width: F64) -> (Fit, Text) {
  layout = wrap(dictionary, text, max_width, columns)
  (layout.fit, shown_lines(text, layout))
}

pub fn phrased(text: Str, max_width: F64) -> (Fit, Text, List<Flaw>) {
  phrased_with(samples.phrase_dictionary(), text, max_width)
}

pub fn phrased_with(dictionary: Dictionary, text: Str, max_width: F64) -> (Fit, Text, List<Flaw>) {
  found = wrap_by_phrase(dictionary, text, max_width, columns)
  (found.layout.fit, shown_lines(text, found.layout), found.flaws)
}
