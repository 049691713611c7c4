// The words that the library knows.

import ./chars { char_after, char_before }
import ./input { Problem }
import ./rules

// The known words. Make one for each project, and add names to it as they come up.
pub type Dictionary {
  words: Set<List<u8>>,
  // The words that were added, whether or not the list had them.
  names: Set<List<u8>>,
  // The sizes that the words have, in bytes. A search only has to try these.
  pub readonly sizes: Set<Size>,
  // The words that go with what comes next, and with what came before. They needn't be known.
  leaders: Set<List<u8>>,
  followers: Set<List<u8>>,
}
  claim every word in @words { @sizes.has(word.size) }
  claim not @sizes.has(0)
  claim every word in @words { rules.has_no_outer_space(word, 0, word.size) }

pub type PhraseList = leaders | followers

// Which list was refused, and why. A position counts bytes from the start of that list.
pub data ListProblem { list: PhraseList, problem: Problem }

const byte_order_mark = "\u{feff}"

// Reads a word list, which has one word on each line. It skips blank lines, lines that start with
// #, and a byte order mark. Lines may end in LF or CR LF, and any other CR is refused, even after #.
export fn Dictionary.new(word_list: [u8]) -> Dictionary fails Problem {
  claim terminates

  // No words are hidden behind a CR that was meant to end a line.
  claim if succeeds { has_no_stray_cr(word_list, word_list.size) }
  claim if succeeds {
    every word: [u8] { not result.is_added(word) }
  }

  words = listed_words(word_list)
  var sizes = Set<Size>()
  for word in words { sizes.add(word.size) }
  Dictionary { words, names: Set(), sizes, leaders: Set(), followers: Set() }
}

fn listed_words(word_list: [u8]) -> Set<List<u8>> fails Problem {
  claim if succeeds { has_no_stray_cr(word_list, word_list.size) }
  claim if succeeds {
    every word in result {
      not word.is_empty() and rules.has_no_outer_space(word, 0, word.size)
    }
  }

  var words = Set<List<u8>>()
  var start = if word_list.starts_with(byte_order_mark) { byte_order_mark.size } else { 0 }
  while start < word_list.size {
    invariant has_no_stray_cr(word_list, start)

    (line, _) = word_list[start..].cut('\n')
    content = line.strip_suffix("\r") else line
    if content.starts_with("#") {
      if content.find('\r') is some(at) { fail :control_character(start + at) }
    } else {
      word = trimmed(input.checked_line(content, offset: start))
      if not word.is_empty() { words.add(word.bytes) }
    }

    start += line.size + 1
  }

  words
}

// Adds a word or a name, without the spaces around it. Returns false if it was already known.
// Either way, it now counts as an added name, which settles a tie between readings.
export fn Dictionary.add(edit self, word: [u8]) -> Bool fails Problem {
  claim terminates
  claim if succeeds {
    every other: [u8] {
      @has(other)
        == ((old self).has(other) or word.utf8() is some(text) and other == trimmed(text).bytes)
    }
  }

  claim if succeeds {
    every other: [u8] {
      @is_added(other)
        == ((old self).is_added(other)
          or word.utf8() is some(text) and other == trimmed(text).bytes)
    }
  }

  claim succeeds == (input.is_well_formed(word) and not rules.are_spaces(word, 0, word.size))
  claim if succeeds and word.utf8() is some(text) {
    is_trimmed_from(trimmed(text).bytes, text) and result == not (old self).has(trimmed(text).bytes)
  }

  claim if fails Problem(problem) and not input.is_well_formed(word) {
    input.is_found_in(problem, word, 0)
  }

  claim if fails { identical(self, old self) }
  claim identical(@leaders, old @leaders) and identical(@followers, old @followers)

  bare = trimmed(input.checked_line(word))
  if bare.is_empty() { fail :blank_word }
  @names.add(bare.bytes)
  @sizes.add(bare.size)
  @words.add(bare.bytes)
}

// Replaces the leaders, which go with what comes next, and the followers, which go with what came
// before. Each is read like a word list, but makes no word known. If one is malformed, leaders
// first, neither changes.
export fn Dictionary.set_phrase_lists(edit self, leaders: [u8], followers: [u8]) fails ListProblem {
  claim terminates
  claim identical(self, Dictionary { ..old self, leaders: @leaders, followers: @followers })
  claim if fails { identical(self, old self) }

  new_leaders = listed_words(leaders) catch problem { fail ListProblem { list: :leaders, problem } }
  new_followers = listed_words(followers) catch problem {
    fail ListProblem { list: :followers, problem }
  }

  @leaders = new_leaders
  @followers = new_followers
}

// Whether exactly these bytes are a known word.
export fn Dictionary.has(self, word: [u8]) -> Bool { @words.has(word) }

// Whether exactly these bytes were given to `add`, less the spaces around them.
pub fn Dictionary.is_added(self, word: [u8]) -> Bool { @names.has(word) }

pub fn Dictionary.is_leader(self, word: [u8]) -> Bool { @leaders.has(word) }

pub fn Dictionary.is_follower(self, word: [u8]) -> Bool { @followers.has(word) }

// Returns how many different words are known.
export fn Dictionary.word_count(self) -> Size { @words.size }

fn trimmed(word: Str) -> Str {
  claim is_trimmed_from(result.bytes, word)
  claim result.is_empty() == rules.are_spaces(word.bytes, 0, word.size)
  claim result.is_empty() or rules.has_no_outer_space(result.bytes, 0, result.size)

  var start = 0
  while start < word.size {
    invariant word.is_boundary(start) and rules.are_spaces(word.bytes, 0, start)

    first = char_after(word, start)
    if not input.is_space(first) { break }
    start += first.utf8_size()
  }

  var end = word.size
  while start < end {
    invariant start <= end
      and word.is_boundary(end)
      and rules.are_spaces(word.bytes, end, word.size)

    last = char_before(word, end)
    if not input.is_space(last) { break }
    end -= last.utf8_size()
  }

  prove rules.is_trimmed(word, start, end)
  word[start..end]
}

// Whether `bare` is the text without the spaces around it.
spec fn is_trimmed_from(bare: [u8], text: Str) -> Bool {
  any start in 0..=text.size {
    any end in start..=text.size {
      rules.is_trimmed(text, start, end) and bare == text.bytes[start..end]
    }
  }
}

// Each CR before `end` is at the end of its line.
spec fn has_no_stray_cr(list: [u8], end: Int) -> Bool {
  every at in 0..min(end, list.size - 1) {
    if list[at] == '\r' { list[at + 1] == '\n' }
  }
}
