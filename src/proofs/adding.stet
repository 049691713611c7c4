// Why adding a name never leaves more letters unrecognized.

part of thaibreak

// Makes an editor's calls, and says whether the rule held. A name that's refused is covered too.
pub fn adding_loses_no_letters(before: Dictionary, name: [u8], text: [u8]) -> ProofOnly<Bool>
    fails Problem {
  claim succeeds == input.is_well_formed(text)
  claim if succeeds { result }

  var after = copy before
  _ = after.add(name) catch _ { false }
  unknown_before = segment(before, text).unknown
  unknown_after = segment(after, text).unknown

  spec line = text.utf8() else ""
  proof reading.more_words_keep_readings(
    before,
    after,
    line,
    0,
    total_size(unknown_before) / 3 + 1,
    total_size(unknown_after) / 3,
  )
  proof_only(total_size(unknown_after) / 3 <= total_size(unknown_before) / 3)
}
