// Finds what a word of a reading stands for. Its stems are the word as it's written, and each known
// word that it draws out. It may draw out several, as ครับบบบ does if both ครับ and ครับบ are known.

import ./dictionary { Dictionary }
import ./rules
import ./spelling

// Returns the end of the longest wanted stem of the word from `start` to `end`, if it has one.
pub fn find_longest(
  dictionary: Dictionary,
  text: Str,
  start: Size,
  end: Size,
  is_wanted: fn([u8]) -> Bool,
) -> Size? {
  proved require start < end <= text.size
  claim if result is some(found) {
    is_wanted_stem(dictionary, text, start, found, end, is_wanted)
  }

  claim every stem_end in start + 1..=end {
    if is_wanted_stem(dictionary, text, start, stem_end, end, is_wanted) {
      result is some(found) and stem_end <= found
    }
  }

  if is_wanted(text.bytes[start..end]) { return end }
  if not spelling.ends_copies(text, end) { return none }

  var longest = start
  for size in dictionary.sizes {
    // Any longer stem that's wanted has a size that's still to be tried.
    invariant longest == start or is_wanted_stem(dictionary, text, start, longest, end, is_wanted)
    invariant every stem_end in longest + 1..end {
      if is_wanted_stem(dictionary, text, start, stem_end, end, is_wanted) {
        _rest.has(stem_end - start)
      }
    }

    if not (longest < start + size < end) { continue }
    stem = text.bytes[start..start + size]
    if dictionary.has(stem) and is_wanted(stem) and spelling.are_copies(text, start + size, end) {
      longest = start + size
    }
  }

  if longest > start { longest } else { none }
}

spec fn is_wanted_stem(
  dictionary: Dictionary,
  text: Str,
  start: Int,
  stem_end: Int,
  end: Int,
  is_wanted: fn([u8]) -> Bool,
) -> Bool {
  0 <= start < stem_end <= end <= text.size
    and is_wanted(text.bytes[start..stem_end])
    and (stem_end == end
      or dictionary.has(text.bytes[start..stem_end])
        and rules.are_copies(text.bytes, stem_end, end))
}
