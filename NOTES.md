# Notes

## Open questions about the spec
None.

## Rules that must always hold
1. A break never cuts a vowel or a tone mark off from its consonant, including a vowel that's written before it. So no break at the edge of an unrecognized stretch parts a consonant and ร, after เ, แ, โ, ใ or ไ.
2. The chosen reading leaves the fewest letters unrecognized. Of the readings that do, it has the fewest drawn-out words, then the fewest words, and then the most letters inside my added names. A word that's known just as it's written doesn't count as drawn out, unless it's only the same consonant twice, with another copy straight before or after it. So if the text can be read with known words alone, nothing is reported, and it's read that way unless every such reading needs a doubled word that counts. The spelling rules come first, so words only meet where those allow.
3. A break never falls inside a word or an unrecognized stretch, and no letter of a word is reported, even if the word is drawn out.
4. Each line of an allowed break holds a letter or a digit.
5. Either way of wrapping breaks only at an allowed break, and loses nothing but spaces.
6. Either way, I'm told that a subtitle is too wide exactly when neither one line nor any allowed break fits. Otherwise each of its lines fits.
7. The best break is the best-balanced of the allowed ones.
8. By phrase, when a subtitle fits on two lines, no allowed break that fits beats the chosen one, and the flaws I'm told are exactly that break's.
9. By phrase, if a change of speaker fits, the lines part at one.
10. A name that I add is known from then on, and no other word is lost or gained. Adding it never leaves more letters unrecognized than before.
11. Malformed text is reported, with its position, and never crashes my editor.

## Other rules

### Spelling
- A vowel that's spelled with a consonant letter (ตัว, มือ, เป็น, เสีย) and a silent ending (จันทร์) are never split, even between two listed words. A ย is no part of such a vowel if it has a vowel sign or a tone mark of its own (มี|ยา, but not เกี๊ยะ). Nor is it if it starts a listed word after one such as เสรี or เคลี่, which has two consonants after its เ.
- Three listed words that are spelled like one vowel stay whole, and a part is reported. That's where the เ of เ-ีย would be in one word, its ี in the next and its ย in a third. So with หันเห, มี and ยศ listed, หันเหมียศ has no break and reports มี, and an unlisted เกรียง isn't split.
- A stray vowel or tone mark isn't an error, since the subtitler may be partway through a word. It's reported as unrecognized. A vowel that's written first stays with what follows it, and any other with what comes before it, even across a space.
- Words match byte for byte, so a mistyped one, such as เเม่ with two เ, is unrecognized.

### Unrecognized stretches
- Latin text, numbers and punctuation aren't reported as unrecognized. Only Thai letters are.
- There's no break at the edge of a stretch if the stretch is a lone consonant (ส|มอง), if the edge may be inside a vowel (แป|ล, แม|ลง, ช่|อง, เย|อะ, ธร|รม, ก็|อก), or if the stretch ends in the first of a pair of consonants that can start a syllable (สำห|รับ).
- Nor is there a break between two known words at a place that may be inside a vowel, if either word touches a stretch. That keeps an unlisted เหมือง whole though เห and มือ are listed, and costs the break in ไป|รอ before an unlisted name. ไป|รับ keeps its break, since รับ has a vowel of its own.
- An unlisted word may lose its final consonant. With อย่า listed and not อย่าง, อย่างไร may break as อย่า|งไร, and the stretch is reported. The word next to an unlisted one can be split too, as in ขอ|งออบ|เจกต์.

### Drawn-out words
- A drawn-out word leaves its last copies to what follows if they have a vowel or a mark, or if that gives a better reading, as in มากกก|กลับ. It has to keep two.
- Where readings tie, a drawn-out name has the letters of the name, without the copies, even if that longer form is listed too.
- The copy that makes a doubled word count as drawn out may have a vowel or a mark of its own, as in งง|งาน.
- A word that could draw out several known words counts as each of them in wrapping by phrase, and as itself. So ครับบบบ is still a follower after ครับบ or ครับบบบ is added.
- ฤ and ฦ can be drawn out, since Unicode lists them with the consonants.

### Spaces, signs and other scripts
- A run of spaces is one break, and spaces at either end of a line aren't measured or shown. A zero-width space is a space, and so are Unicode's wide and thin ones. A no-break space or a word joiner holds its neighbors together.
- Where there's no space, a break needs a Thai letter on one side. So other scripts and numbers only break at spaces, and straight quotes, dashes and symbols such as emoji hold on to both neighbors.
- No break comes before ๆ, ฯ, a closing bracket or punctuation such as `?`, or after an opening bracket, even at a space.
- The title ฯพณฯ is the one place where a break may come before ฯ. Listed or not, it has no break inside, and a line may start with it wherever one may with a Thai word. Unless it's listed, its พณ is reported. If its first ฯ also ends ฯลฯ or a word of the reading, such as กรุงเทพฯ, it stays with that.
- Any script's letters and decimal digits are enough for a line, and so is a stray Thai vowel or tone mark. ๆ and ฯ aren't, and nor are signs such as ½. A subtitle that would only fit with a line of signs is too wide.

### Dashes
- The minus sign − isn't a dash. Only Unicode's dash punctuation is.
- A no-break space isn't a space, so a dash after one doesn't stand alone.
- A direction mark that isn't straight before a dash is a symbol. So a mark and then a space before the first dash hide a change of speaker.

### Widths and flaws
- A line that's exactly as wide as the limit fits. A width or a measurement that's negative or NaN is refused.
- A blank subtitle is one empty line.
- Zero-width spaces count as spaces for a change of speaker, and a break at them has neither of the unknown flaws, though it's no pause.
- A space after another script's combining mark can be a pause, since a mark isn't a letter.
- ฯ is neither a Thai letter nor a letter of another script. So a space beside it can be a pause, and a break between a digit and ฯพณฯ has no phrase flaw.
- A leader or a follower has to be at the very end or start of its line. A top line that ends in `ไม่...` or `ไม่ๆ` doesn't end with a leader.

### Word lists and malformed text
- A listed word may have spaces or Latin letters in it, and then stays whole where it's matched. Spaces around it are dropped.
- One malformed line refuses a whole word list. Blank lines, a byte order mark at the very start, and comments, which start with #, are skipped. A CR that isn't at the end of its line is refused as a control character, even in a comment, which may hold anything else. So a list whose lines end in CR alone is refused.
- Invalid UTF-8 is reported ahead of any control character in the same line, unless that's a comment.
