# Thai subtitle line breaks

A library for C++ that finds the word boundaries in unspaced Thai text, so that a subtitle editor can wrap a line where a reader would expect. Give it a word list, a subtitle, a width and a way to measure text. It gives back the allowed breaks, the best-balanced one, whether the subtitle fits, and the stretches that it didn't recognize. It can also [wrap by phrase](#wrap-by-phrase), and say which breaks to check.

## Build it and try it
```sh
stet release thaibreak.stet --lib c -o out
cc -O2 -c out/thaibreak_rt.c -o out/thaibreak_rt.o
c++ -std=c++17 -O2 -Iout -Ihosts/cpp hosts/cpp/demo.cpp out/thaibreak_rt.o out/libthaibreak.a -pthread -o out/demo
printf '%s\n' ฉันรักณัฐวุฒิมาก +ณัฐวุฒิ มากลับบ้านกัน | out/demo data/sample_words.txt 8
```
```text
breaks:   ฉัน|รัก|ณัฐวุฒิ|มาก
unknown:  ณัฐวุฒิ
fits:     ฉันรัก
          ณัฐวุฒิมาก
added:    ณัฐวุฒิ
breaks:   มา|กลับ|บ้าน|กัน
fits:     มากลับ
          บ้านกัน
```
The demo exits 1 if it refuses a line, or if it can't read a list or write its output.

The sample dictionary has only some 260 words. Real work needs a full list, with one word on each line.

**Add your characters' names.** A full list has so many short words that most unlisted names can break inside. The stretch that's reported is often only a part of the name, and there may be none. With มา listed, สุมาลี breaks as สุ|มา|ลี, and สุ and ลี are reported. Add the whole name, and not those parts.

Any consonant and ร may share a vowel that's written before them, so a loanword such as เธรด stays whole though รด is listed. That costs some good breaks, as between ใน and an unlisted ระบบ, or in ใน|รถ if either word touches an unrecognized stretch.

## Call it
Include [hosts/cpp/thaibreak.hpp](hosts/cpp/thaibreak.hpp), and build as above. It wraps the plain C interface, out/thaibreak.h.
```cpp
#include <iostream>
#include "thaibreak.hpp"

int main() {
  try {
    thaibreak::Dictionary dictionary("ฉัน\nรัก\nมาก\n");
    dictionary.add("สุมาลี");

    std::string_view text = "ฉันรักสุมาลีมาก";
    auto measure = [](std::string_view line) { return 4.0 * line.size(); };  // Ask your font here.
    thaibreak::Layout layout = dictionary.wrap(text, 120.0, measure);

    if (layout.fit == thaibreak::Fit::too_wide) std::cout << "This doesn't fit:\n";
    for (auto line : layout.lines) std::cout << line.in(text) << '\n';  // ฉันรัก, then สุมาลีมาก
  } catch (const thaibreak::Error &error) {
    std::cerr << error.what() << '\n';
  }
}
```
- Text is UTF-8, and positions count bytes. A layout also has `breaks`, `best` and `unknown`.
- The best reading leaves the fewest Thai letters outside known words, which may be [drawn out](#drawn-out-words). A tie goes to fewer drawn-out words, then to fewer words, where each character outside a word counts as one, then to more Thai letters inside added names, and then to the longer first word.
- A name counts as added even if the list already had it, though `add` then answers that it was known. A reading with fewer words, or fewer drawn-out ones, can still cut a name: with บ้า, บ้าน, กลับ and ลับ listed and นก added, บ้านกลับ breaks as บ้าน|กลับ.
- The best break makes the wider line as narrow as it can be. A tie goes to a break at a space, then to the narrower top line, and then to the earlier break.
- Invalid UTF-8 and control characters, including tabs and line breaks in a subtitle, are refused with their position. So join a subtitle's lines before you wrap it again.
- `wrap` measures both lines of every break, so the measuring grows with the square of the length. For a long text, `segment` gives the breaks and the unknown stretches without measuring.

[NOTES.md](NOTES.md) has the rules for punctuation, other scripts and the edges of unknown stretches.

## Drawn-out words
A listed word or an added name that ends in a Thai consonant is one word with two or more further copies of that consonant. So อร่อยยยยมาก breaks as อร่อยยยย|มาก, and nothing is reported. Lines keep every copy, and are measured with them. In wrapping by phrase it counts as the word that it draws out, so ครับบบ is a follower if ครับ is. It doesn't join the dictionary, so `has` and `word_count` take no notice of it.

These aren't read as drawn out:
- **One extra copy,** which is more likely a typo. อร่อยยมาก reports one ย.
- **Repeated vowels and tone marks.** มาาา is reported whole.
- **Copies after a space.** อร่อย ยยย breaks at its space, and reports ยยย.
- **An unknown word.** โอ๊ยยยย is reported whole until โอ๊ย is added.

Words may be drawn out in any subtitle, but a tie goes to the reading with the fewest of them. So เธอออกลม is เธอ|ออก|ลม, and not เธอออ|กลม. In that count, a word that's known just as it's written isn't drawn out, unless it's only the same consonant twice, with another copy straight before or after it. A full list has กก, งง and ออ, and that keeps มากกกก from being read as มา|กก|กก.

The text can't always show which was meant, so this has three costs:
- **ยังงง loses its break.** Even with งง listed, ยังงงอยู่ breaks as ยังงง|อยู่.
- **A shout can take the next word's first letter where readings tie.** With กว่า and ว่า listed, ดีมากกกกว่าเธอ breaks as ดี|มากกกก|ว่า|เธอ.
- **An unlisted word can lose its first letters,** though the rest is reported. ซื้อออนไลน์ breaks as ซื้อออ|นไลน์, and reports นไลน์.

## Wrap by phrase
`wrap` looks only at width. `wrap_by_phrase` takes the same input, and gives the same `breaks`, `best` and `unknown`. But it chooses its own `lines` and `fit`, and lists the `flaws` of the break between those lines.

First give the dictionary its leaders, which go with what comes next, and its followers, which go with what came before. They're read like a word list, and replace the last pair. They make no word known, and only match whole words of the reading. If one is malformed, a `ListError` says which and where, and neither changes.
```cpp
dictionary.set_phrase_lists("ไม่\nจะ\nกับ\n", "นะ\nครับ\n");
thaibreak::PhraseLayout phrased = dictionary.wrap_by_phrase(text, 120.0, measure);
if (!phrased.flaws.empty()) std::cout << "Check this break:\n";
for (auto line : phrased.lines) std::cout << line.in(text) << '\n';
```
The demo wraps by phrase when it's given both lists. Without them, it breaks the first of these after ไม่.
```sh
printf '%s\n' พวกเราไม่อยากกลับบ้าน 'ผมมีเงิน 250 บาทในรถคุณ' |
  out/demo data/sample_words.txt 12 data/sample_leaders.txt data/sample_followers.txt
```
```text
breaks:   พวก|เรา|ไม่|อยาก|กลับ|บ้าน
fits:     พวกเรา
          ไม่อยากกลับบ้าน
breaks:   ผม|มี|เงิน|250|บาท|ใน|รถ|คุณ
fits:     ผมมีเงิน 250
          บาทในรถคุณ
flaw:     phrase
```

| Flaw, worst first | When a break has it |
|-|-|
| `speakers` | The subtitle has a change of speaker, and this break isn't one. |
| `unknown` | It has no space, and is at the edge of an unrecognized stretch. |
| `near_unknown` | It has no space and isn't at such an edge, but is at the edge of a word that touches a stretch. |
| `phrase` | It isn't a pause, and comes after a leader or before a follower. Or it comes after a digit and before a Thai letter. |
| `lopsided` | One line is more than three times as wide as the other, and it isn't a change of speaker. |

- A break at the edge of an added name is never `unknown` or `near_unknown`.
- A *change of speaker* is a break at spaces before a dash, in a subtitle that starts with a dash. Either dash may have direction marks (U+200E or U+200F) straight before it. They stay on their line, and are measured with it.
- A speaker may be cut off by a dash, as in `- ฉันแค่จะ-- - ไม่ต้องพูด`. So either way of wrapping may break at spaces between two dashes, unless the dashes before those spaces stand alone, after a space or at the start, as in `ไป - - มา`. Direction marks before those dashes change nothing. There's no other break after a dash.
- A *pause* is a break at spaces, unless they're all zero-width, or the character on either side is a digit, ๆ or a letter of another script.
- Of two breaks that fit, take the worst flaw that just one has: the other wins. With the same flaws, a pause wins, and then the better-balanced.
- A subtitle that fits on one line stays there, unless a change of speaker also fits. If nothing fits, it's too wide, with the lines that `wrap` gives and the flaws of their break.

It has three limits:
- **A style tag before the first dash hides the change of speaker.** `<i>- ไปไหม - ไป</i>` stays on one line if that fits, with no flaw.
- **A leader always counts, whatever it means there.** The ไม่ of หรือไม่ ends its phrase, but at 12 columns the demo gives เธอจะไปหรือ / ไม่ก็บอกฉันด้วย.
- **An unlisted name can still be cut with no flaw, where no stretch is near.** The name น้ำฝน is spelled like two listed words, so the demo gives ฉันอยากเจอน้ำ / ฝนที่โรงเรียน. Add the name.

## What's proved
These hold for any dictionary and text, and `wrap` gives the same breaks and stretches as `segment`. A *reading* is one way to split a text into words and leftover characters. The *spelling rules* say where two words may meet. The proofs take those rules, and what counts as a letter, a space, a control character or a copy, from [src/rules.stet](src/rules.stet), which shares nothing with the code but Stet's Unicode tables.

A "word" here is a word of the reading that the library chose, which may not be the one that you meant. So a break can still cut your word, and even its vowel, with nothing reported. If เห and มา are listed and เหมา isn't, it breaks as เห|มา.

**Reading**
- If known words cover every Thai letter, meeting only where the spelling rules allow, nothing is reported as unrecognized. If they can do so with no doubled word that [counts as drawn out](#drawn-out-words), no word is read as drawn out.
- Something is reported exactly when every reading leaves a Thai letter out, even with words drawn out.
- The stretches hold just the Thai letters that the chosen reading's words leave out, and no reading leaves out fewer. They're in order, and never touch.
- Of the readings that those rules allow and that leave out as few letters, the chosen one has the fewest words that count as drawn out, then the fewest words, and then the most Thai letters inside added names. Each character outside a word counts as a word.
- The spelling rules never stop words from meeting between a finished syllable and one that plainly starts, with a vowel written first or with a consonant that has its own vowel sign or tone mark. That leaves out ะ, because of เกี๊ยะ, and silent letters.

**Drawn-out words**
- If a word is read as drawn out, no break falls inside it and none of its letters is reported. Not every word that you draw out [is read that way](#drawn-out-words).
- If no consonant comes three times running, no word is read as drawn out or counts as another, and the reading is the best one of known words.
- Nothing is reported for a subtitle that's just a known word and two or more further copies of its last consonant, if the spelling rules let that word start. It may still have a break, if other known words spell it.

**Breaks**
- No break comes straight after เ, แ, โ, ใ or ไ, even with mistyped marks in between, or straight before any other Thai vowel sign or tone mark.
- No break comes where the spelling rules see a vowel that's written with a consonant letter, as in เสีย, or a silent ending, as in จันทร์.
- No break falls inside a word of the chosen reading or inside an unrecognized stretch, and a break drops only spaces. The breaks are in order.
- Each line of a break holds a letter or a digit, of any script. NOTES.md says what counts as one.
- No break at the edge of an unrecognized stretch parts two consonants that may share the vowel before them, or cuts off the ย of such a vowel. That includes any consonant and ร, after เ, แ, โ, ใ or ไ.
- There's a break wherever two words meet at Thai letters, with two exceptions. One is inside ฯพณฯ. The other is where either word touches an unrecognized stretch, and the second starts with a letter that may share or spell a vowel.
- There's a break at every run of spaces between Thai letters, unless the spelling rules forbid it or the spaces are inside a known word.
- A break only comes after a dash if it's at spaces between two dashes, and the dashes before those spaces don't stand alone. There's a break at every such run of spaces, unless it's inside a word, the spelling rules forbid it, or a line would hold no letter or digit.
- No break falls inside the title ฯพณฯ, listed or not, and none comes before any ฯ but its first. There's a break before the title if it follows a word that ends in a Thai letter, or a Thai letter and spaces, with the exceptions above.

**Wrapping**
- The lines hold the whole text, less the spaces at their ends. There are two, parted at the best break, unless one line fits or there's no break.
- No break is better balanced than the best one, and ties are settled as above.
- The verdict is `one_line` exactly when one line fits, and `too_wide` exactly when neither one line nor any break fits. Unless it's `too_wide`, each line that's returned fits.
- `wrap` refuses a bad width, and malformed text with its position. It refuses nothing else, unless `measure` can give a negative width or NaN.

All but the first assume that `measure` has no effects, and always gives a line the same width.

**Wrapping by phrase**

The flaws, pauses and changes of speaker, and which break beats which, are taken from [src/phrase_rules.stet](src/phrase_rules.stet). It shares the chosen reading and the dictionary's lists with the code.
- The lines hold the whole text, less the spaces at their ends. If there are two, an allowed break parts them. The breaks and stretches are `segment`'s.
- It refuses just what `wrap` does, for the same reason, and gives the same best break.
- It's too wide exactly when `wrap` is, and then has the same lines. Otherwise each of its lines fits.
- The verdict is `one_line` exactly when one line fits and no change of speaker does.
- If a change of speaker fits, the lines part at one.
- When it fits on two lines, no allowed break that fits beats the chosen one.
- The flaws are exactly those of the break between the lines, even if it's too wide. One line has none. That they're listed worst first is only tested.

All but the first assume the same of `measure`.

**Words and bad input**
- Adding a word makes it known and an added name, without the spaces around it, and changes no other word. It's refused exactly when it's malformed or blank, and then nothing changes. A list's words aren't added names until they're added.
- Adding a name never leaves more letters of a text unrecognized than before.
- Giving leaders and followers changes no known word or added name, and if they're refused, nothing changes. Adding a name changes neither list.
- `segment` refuses exactly the texts that have invalid UTF-8 or a control character. It and `add` give the position where the UTF-8 goes wrong, or else that of the first control character.
- A word list never loads if it has a CR that isn't at the end of its line, even in a comment.
- No input makes the library panic, and loading, adding and segmenting always end. Running out of memory still ends the process.

## What's only tested
- That the spelling rules are right about Thai, for vowels that are written with consonant letters, as in เสีย, for the consonants that can share a vowel, and for silent letters. NOTES.md has a case where they forbid too much.
- That the spelling rules allow the break between two dashes, and whether there's a break beside other punctuation, a symbol, a number or another script. The same goes for one after ฯพณฯ, or between an unrecognized stretch and that title.
- Which other breaks there are at or near the edge of an unrecognized stretch that has no space beside it. That includes keeping ช่อง and เหมือง whole when they aren't listed. Some 75 real words are tried with every one or two of their parts listed.
- That the longer first word wins when readings tie on everything else. That's compared with a search of all readings.
- Which words a word list gives, that a good list loads, and the positions in its errors. The words are compared with a plain list. The same goes for the leaders and followers, and for which of the two an error names.
- That the spaces and the control characters are Unicode's, which is tried for every character.
- The C++ wrapper and the demo, on the release build and under sanitizers, including 200,000 words, a megabyte of text and a megabyte of one word's copies.
