# Notes

## Open questions about the spec
- **Is a known word inside an unknown name still a word?** It's taken to be one. If มา is listed and สุมาลี isn't, then สุ and ลี are the unrecognized stretches, and a line may break beside them. Spelling can't tell that from two names with a verb between them. Adding the name keeps it whole.
- **Do Latin words, numbers and punctuation count as unrecognized?** They're taken not to, so only Thai letters are reported. They stay whole all the same.

## Rules that must always hold
1. A break never cuts a vowel or a tone mark off from its consonant, including a vowel that's written before it.
2. If the text can be read with known words alone, it is, and nothing is reported as unrecognized.
3. A break never falls inside a word or an unrecognized stretch.
4. Wrapping loses nothing but spaces.
5. The best break is the best-balanced of the allowed ones, and I'm told that a subtitle is too wide exactly when neither one line nor any allowed break fits.
6. A name that I add is known from then on, and no other word is lost or gained.
7. Malformed text is reported, with its position, and never crashes my editor.
