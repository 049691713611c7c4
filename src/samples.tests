// Dictionaries and texts that several modules' tests share.

import ./dictionary { Dictionary }

const sample_words: [u8] = embed "../data/sample_words.txt"
const sample_leaders: [u8] = embed "../data/sample_leaders.txt"
const sample_followers: [u8] = embed "../data/sample_followers.txt"

// The sample words. `also_listed` has any more lines for the word list.
pub fn sample_dictionary(also_listed: Str = "") -> Dictionary {
  Dictionary.new(concat([sample_words, "\n{also_listed}"]))
}

// The same, with the sample leaders and followers.
pub fn phrase_dictionary(also_listed: Str = "") -> Dictionary {
  var dictionary = sample_dictionary(also_listed)
  dictionary.set_phrase_lists(sample_leaders, sample_followers)
  dictionary
}

pub fn sample_word_list() -> List<Text> {
  text = sample_words.utf8_lossy()
  text.lines()
    .filter(line => not line.is_empty() and not line.starts_with("#"))
    .map(line => "{line}")
}

pub const alphabet = "กขฃคฅฆงจฉชซฌญฎฏฐฑฒณดตถทธนบปผฝพฟภมยรฤลฦวศษสหฬอฮ"

// There are few of these, so that generated words often overlap in a generated text.
pub table Fragment | spelled: Str {
  ko               | "ก"
  lo               | "ล"
  ma               | "มา"
  le               | "เล"
  sara_aa          | "า"
  sara_e           | "เ"
  tone             | "\u{e48}"
  repeat           | "ๆ"
  space            | " "
  latin            | "é"
  bracket          | "("
}

pub fn spell(fragments: [Fragment]) -> Text { fragments.map(fragment => fragment.spelled).join("") }

// A word that's taken from the text itself, so that it's sure to appear there.
pub data Excerpt { start: u8, size: u8 }

pub fn excerpt_words(fragments: [Fragment], excerpts: [Excerpt]) -> List<Text> {
  if fragments.is_empty() { return [] }
  excerpts
    .map(
      excerpt => spell(
        fragments[Int(excerpt.start) % fragments.size..].first_items(1 + excerpt.size % 3)
      )
    )
    .map(word => copy word.trim())
    .filter(word => not word.is_empty())
}
