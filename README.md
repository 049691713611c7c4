# Thai subtitle line breaks

Thai has no spaces between its words, so a subtitle editor can't tell where a line may break. This library finds those places for an editor that's written in C++ or C. You give it a word list, a subtitle, a width and a way to measure text. It gives back one or two lines, says whether they fit, and reports any stretches of Thai letters that it didn't recognize.

## What it promises
These promises are proved for every word list and every subtitle. [What's proved](#whats-proved) gives their exact terms.
- A break never cuts a vowel sign or a tone mark off from the consonant beside it, even if the vowel is written first.
- A break never falls inside a word that the library found, or inside a stretch that it didn't recognize.
- If known words can spell the whole subtitle, meeting only where the spelling rules allow, nothing is reported.
- Wrapping loses nothing but spaces.
- A subtitle is called too wide exactly when neither one line nor any allowed break fits. Otherwise each of its lines fits.
- A name that you add is known from then on, and adding it never leaves more letters unrecognized.

The words that it finds may not be the ones that you meant, so read its [limits](#limits) too.

## Wrap a subtitle
Save this program as example.cpp, at the top of this project.
```cpp
#include <iostream>
#include "thaibreak.hpp"

int main() {
  try {
    thaibreak::Dictionary dictionary("ฉัน\nรัก\nมาก\n");  // A list has one word on each line.
    dictionary.add("สุมาลี");

    std::string_view text = "ฉันรักสุมาลีมาก";
    auto measure = [](std::string_view line) { return 4.0 * line.size(); };  // Ask your font here.
    thaibreak::Layout layout = dictionary.wrap(text, 120.0, measure);

    if (layout.fit == thaibreak::Fit::too_wide) std::cout << "This doesn't fit:\n";
    for (auto line : layout.lines) std::cout << line.in(text) << '\n';
  } catch (const thaibreak::Error &error) {
    std::cerr << error.what() << '\n';
    return 1;
  }
}
```
Then build the library and the program, and run it.
```sh
stet release thaibreak.stet --lib c -o out
cc -O2 -c out/thaibreak_rt.c -o out/thaibreak_rt.o
c++ -std=c++17 -O2 -Iout -Ihosts/cpp example.cpp out/thaibreak_rt.o out/libthaibreak.a -pthread -o out/example
out/example
```
```text
ฉันรัก
สุมาลีมาก
```
[hosts/cpp/thaibreak.hpp](hosts/cpp/thaibreak.hpp) wraps the plain C interface, which is out/thaibreak.h.

**Never pass a dictionary to a plug-in that has its own copy of the library.** The plug-in finds no words in it, and names that are added there are lost to the editor. Neither side gets an error. Have the plug-in ask the editor to make its calls, or load a dictionary of its own.

- Text is UTF-8, and positions count bytes.
- Besides `lines` and `fit`, a layout has the allowed `breaks`, the `best` of them, and the `unknown` stretches.
- The best break makes the wider line as narrow as it can be. A tie goes to a break at a space, then to the narrower top line, and then to the earlier break.
- Invalid UTF-8 and control characters, including tabs and line breaks in a subtitle, are refused with their position. So join a subtitle's lines before you wrap it again.
- `segment` gives just the breaks and the unknown stretches, without measuring.

### Try the demo
The demo wraps each line of its input to a number of columns, and a line that starts with + adds a name. In its output, and on this page, a bar marks an allowed break. On this page, a slash parts two lines.
```sh
c++ -std=c++17 -O2 -Iout -Ihosts/cpp hosts/cpp/demo.cpp out/thaibreak_rt.o out/libthaibreak.a -pthread -o out/demo
printf '%s\n' ฉันรักณัฐวุฒิมาก +ณัฐวุฒิ มากลับบ้านกัน | out/demo data/sample_words.txt 8
```
```text
breaks:   ฉัน|รัก|ณัฐวุฒิ|มาก
unknown:  ณัฐวุฒิ
fits:     ฉันรัก
          ณัฐวุฒิมาก
added:    ณัฐวุฒิ
breaks:   มา|กลับ|บ้าน|กัน
fits:     มากลับ
          บ้านกัน
```
The demo exits 1 if it refuses a line, or if it can't read a list or write its output.

## How it finds the words
A word is *known* if it's in your list or you've added it. A *reading* is one way to split a text into known words and leftover characters. Words only meet where the library's *spelling rules* allow, so never between a consonant and its vowel sign. A run of leftover Thai letters is an *unrecognized stretch*.

The library chooses the reading that leaves the fewest Thai letters over. So มากลับ is มา|กลับ, since มาก would strand ลับ. A tie goes to fewer drawn-out words, then to fewer words, where each leftover character counts as one, then to more Thai letters inside added names, and then to the longer first word. A name counts as added even if the list already had it, though `add` then answers that it was known.

[NOTES.md](NOTES.md) has the rules for spelling, punctuation, other scripts and the edges of unrecognized stretches.

### Drawn-out words
A known word that ends in a Thai consonant may be *drawn out* by two or more further copies of that consonant, and is still one word. So อร่อยยยยมาก breaks as อร่อยยยย|มาก, and nothing is reported. Lines keep every copy, and are measured with them. The longer form doesn't join the dictionary, so `has` and `word_count` take no notice of it.

Nothing else is read as drawn out:
- One extra copy is more likely a typo, so อร่อยยมาก reports one ย.
- Vowels and tone marks can't be repeated, so มาาา is reported whole.
- Copies can't follow a space, so อร่อย ยยย breaks at its space, and reports ยยย.
- The word has to be known, so โอ๊ยยยย is reported whole until โอ๊ย is added.

Since a tie goes to fewer drawn-out words, เธอออกลม is เธอ|ออก|ลม, and not เธอออ|กลม. In that count, a word that's known just as it's written isn't drawn out, unless it's only the same consonant twice, with another copy straight before or after it. A full list has กก, งง and ออ, and this keeps มากกกก from being read as มา|กก|กก.

## Wrap by phrase
`wrap` looks only at width. `wrap_by_phrase` also tries to keep each phrase and each speaker together. It takes the same input, and gives the same `breaks`, `best` and `unknown`. But it chooses its own `lines` and `fit`, and lists the `flaws` of the break between those lines, so that a subtitler knows which breaks to check.

First call `dictionary.set_phrase_lists(leaders, followers)`. *Leaders* are words that go with what comes next, such as ไม่, and *followers* go with what came before, such as ครับ. The two lists are read like a word list, and replace the last pair. If one is malformed, a `ListError` says which and where, and neither changes. They make no word known, and only match whole words of the reading. A drawn-out word counts as the word that it draws out, so ครับบบ is a follower if ครับ is.

The demo wraps by phrase when it's given both lists. Without them, it breaks the first of these after ไม่.
```sh
printf '%s\n' พวกเราไม่อยากกลับบ้าน 'ผมมีเงิน 250 บาทในรถคุณ' |
  out/demo data/sample_words.txt 12 data/sample_leaders.txt data/sample_followers.txt
```
```text
breaks:   พวก|เรา|ไม่|อยาก|กลับ|บ้าน
fits:     พวกเรา
          ไม่อยากกลับบ้าน
breaks:   ผม|มี|เงิน|250|บาท|ใน|รถ|คุณ
fits:     ผมมีเงิน 250
          บาทในรถคุณ
flaw:     phrase
```

| Flaw, worst first | When a break has it |
|-|-|
| `speakers` | The subtitle has a change of speaker, and this break isn't one. |
| `unknown` | It has no space, and is at the edge of an unrecognized stretch. |
| `near_unknown` | It has no space and isn't at such an edge, but is at the edge of a word that touches a stretch. |
| `phrase` | It isn't a pause, and comes after a leader or before a follower. Or it comes after a digit and before a Thai letter. |
| `lopsided` | One line is more than three times as wide as the other, and it isn't a change of speaker. |

- A break at the edge of an added name is never `unknown` or `near_unknown`.
- A *change of speaker* is a break at spaces before a dash, in a subtitle that starts with a dash. Either dash may have direction marks (U+200E or U+200F) straight before it. They stay on their line, and are measured with it.
- A speaker may be cut off by a dash, as in `- ฉันแค่จะ-- - ไม่ต้องพูด`. So either way of wrapping may break at spaces between two dashes, unless the dashes before those spaces stand alone, after a space or at the start, as in `ไป - - มา`. Direction marks before those dashes change nothing. There's no other break after a dash.
- A *pause* is a break at spaces, unless they're all zero-width, or the character on either side is a digit, ๆ or a letter of another script.
- Of two breaks that fit, take the worst flaw that just one has: the other wins. With the same flaws, a pause wins, and then the better-balanced.
- A subtitle that fits on one line stays there, unless a change of speaker also fits. If nothing fits, it's too wide, with the lines that `wrap` gives and the flaws of their break.

## Limits
The examples use the sample lists, with any words that they name, and their widths are in the demo's columns.

**Calling it**
- A plug-in with its own copy of the library can't use the editor's dictionary. It finds no words, and names that are added there are lost to the editor, with no error.
- Wrapping measures both lines of every break, so the measuring grows with the square of the text's length. Use `segment` for a long text.
- Running out of memory ends the process.

**Word lists**
- The sample dictionary has only some 260 words. Real work needs a full list.
- A listed word keeps a no-break space after it, or a byte order mark before it in the middle of a list, as when two files are joined. The plain word then isn't matched, and there's no error.

**Names and unlisted words**
- A full list has so many short words that most unlisted names can break inside, so **add your characters' names.** With มา listed, สุมาลี breaks as สุ|มา|ลี, and only สุ and ลี are reported. Add the whole name, and not those parts.
- Listed words that spell an unlisted one are read as those words, with nothing reported and no flaw. The name น้ำฝน gives ฉันอยากเจอน้ำ / ฝนที่โรงเรียน at 12 columns. That can even cut a vowel that two consonants share. If เห and มา are listed and เหมา isn't, it breaks as เห|มา.
- An added name can be cut by a reading with fewer words, or fewer drawn-out ones. With บ้า, บ้าน, กลับ and ลับ listed and นก added, บ้านกลับ breaks as บ้าน|กลับ.
- An added name can be cut when an unlisted word follows it, if that leaves fewer letters over. With สม, ชา and ยก listed and สมชาย added, สมชายกริ๊ด breaks as สม|ชา|ยก|ริ๊ด, and only ริ๊ด is reported.
- Adding a short name can cut a longer unlisted one, with no flaw. After ลี is added, wrapping by phrase at 12 columns gives ฉันอยากเจอชาร์ / ลีที่โรงเรียน, though ชาร์ is reported. Add ชาร์ลี too.
- Any consonant and ร may share a vowel that's written before them, so a loanword such as เธรด stays whole though รด is listed. That costs some good breaks, as between ใน and an unlisted ระบบ, or in ใน|รถ if either word touches an unrecognized stretch.

**Drawn-out words**
- A doubled word can be taken for copies. Even with งง listed, ยังงงอยู่ breaks as ยังงง|อยู่.
- A drawn-out word can take the next word's first letter where readings tie. With กว่า and ว่า listed, ดีมากกกกว่าเธอ breaks as ดี|มากกกก|ว่า|เธอ.
- An unlisted word can lose its first letters, though the rest is reported. ซื้อออนไลน์ breaks as ซื้อออ|นไลน์, and reports นไลน์.

**Speakers, phrases and quotes**
- Two speakers can share a line with no flaw, in these ways:
  - Any spaced dash counts as a change of speaker, and may beat the real one. At 20 columns, that gives `- ขอ 100` / `- 200 บาทได้ไหม - ได้`.
  - A reply with no letter or digit can't have a line, so `- ไปไหม - ...` stays on one.
  - A dash needs a space before it, so `- ไปไหม?- ไป` stays on one line.
  - A style tag before the first dash hides the change of speaker, so `<i>- ไปไหม - ไป</i>` stays on one line if that fits.
- A leader always counts, whatever it means there. The ไม่ of หรือไม่ ends its phrase, but at 12 columns the demo gives เธอจะไปหรือ / ไม่ก็บอกฉันด้วย.
- A straight quote with spaces around it can be left on the wrong line, with no flaw. At 15 columns, that gives `เขาบอกว่า "` / `กลับบ้านกันเถอะ "`. Curly quotes stay with their words.

## What's proved
This section gives the exact terms of [the promises](#what-it-promises), and what else is proved. The proofs take the spelling rules, and what counts as a letter, a space, a control character, a dash or a copy, from [src/rules.stet](src/rules.stet), which shares nothing with the code but Stet's Unicode tables. They take the flaws, pauses and changes of speaker, and which break beats which, from [src/phrase_rules.stet](src/phrase_rules.stet), which shares the chosen reading and the dictionary's lists with the code.

A "word" here is a word of the chosen reading. Whatever is said about widths and fitting, about what wrapping refuses, or about the choice by phrase assumes that `measure` has no effects, and always gives a line the same width.

**The reading is the best one.** No reading leaves fewer Thai letters over, or wins a tie on drawn-out words, words or added names. The stretches hold just the letters that it leaves over, are in order, and never touch. No word is read as drawn out if no consonant comes three times running, or if known words cover every Thai letter with no doubled word that [counts as drawn out](#drawn-out-words). Nothing is reported for a subtitle that's just one drawn-out word, if the spelling rules let that word start.

**No break does harm.** The breaks are in order, drop only spaces, and leave a letter or a digit on each line. There's none in any of these places:
- Straight after เ, แ, โ, ใ or ไ, even with mistyped marks in between, or straight before any other Thai vowel sign or tone mark.
- Where the spelling rules see a vowel that's written with a consonant letter, as in เสีย, or a silent ending, as in จันทร์.
- At the edge of a stretch, between two consonants that may share the vowel before them, or before the ย of such a vowel. That includes any consonant and ร.
- Inside a word, a stretch or the title ฯพณฯ, or before any ฯ but that title's first.
- After a dash, unless it's at spaces between two dashes, and the dashes before those spaces don't stand alone.

**The expected breaks are there.** The spelling rules always let words meet between a finished syllable and one that plainly starts, with a vowel written first or with a consonant that has its own vowel sign or tone mark. That leaves out ะ and silent letters. There's a break in each of these places:
- Where two words meet at Thai letters, outside ฯพณฯ. The exception is where either word touches a stretch, and the second starts with a letter that may share or spell a vowel.
- At each run of spaces between Thai letters, unless the spelling rules forbid it or the spaces are inside a known word.
- Before ฯพณฯ, if it follows a word that ends in a Thai letter, or a Thai letter and spaces, with the same exceptions.
- At each run of spaces between two dashes, unless the first dashes stand alone, it's inside a word, the spelling rules forbid it, or a line would hold no letter or digit.

**`wrap` chooses by balance.** It gives `segment`'s breaks and stretches. No break is better balanced than the best one, and ties are settled as above. The lines hold the whole text, less the spaces at their ends. The verdict is `one_line` exactly when one line fits. Otherwise the lines part at the best break, if there's any break.

**`wrap_by_phrase` chooses by flaws.** It gives the same breaks, best break, stretches and refusals as `wrap`. It's too wide exactly when `wrap` is, and then has the same lines. Its lines hold the whole text too, and only part at an allowed break. If a change of speaker fits, the lines part at one, and otherwise the verdict is `one_line` exactly when one line fits. When it fits on two lines, no allowed break that fits beats the chosen one. The flaws are exactly those of the break between the lines, even if it's too wide, and one line has none.

**The dictionary changes only as you ask.** Adding a word makes it known and an added name, without the spaces around it, and changes no other word and neither phrase list. It's refused exactly when it's malformed or blank. A list's words aren't added names until they're added. Giving leaders and followers changes no known word or added name. A call that's refused changes nothing.

**Bad input is refused.** `segment` refuses exactly the texts that have invalid UTF-8 or a control character. It, `wrap` and `add` give the position where the UTF-8 goes wrong, or else that of the first control character. `wrap` also refuses a bad width, and nothing else unless `measure` can give a negative width or NaN. A word list never loads if it has a CR that isn't at the end of its line. No input makes the library panic, and loading, adding and segmenting always end.

## What's only tested
- The spelling rules are only tested against real Thai. That covers vowels that are written with consonant letters, as in เสีย, the consonants that can share a vowel, and silent letters. NOTES.md has a case where they forbid too much.
- Tests show that the spelling rules allow the break between two dashes, and whether there's a break beside other punctuation, a symbol, a number or another script. The same goes for one after ฯพณฯ, or between an unrecognized stretch and that title.
- Tests show which other breaks there are at or near the edge of a stretch that has no space beside it. That includes keeping ช่อง and เหมือง whole when they aren't listed. Some 75 real words are tried with every one or two of their parts listed.
- A search of all readings tests that the longer first word wins when readings tie on everything else.
- Tests show that the flaws are listed worst first.
- Tests show that a good word list loads, which words it gives, and the positions in its errors. The same goes for the leaders and followers, and for which of the two an error names.
- Every character is tried, to see that the spaces and the control characters are Unicode's.
- The C++ wrapper, the demo and the example program above are run on the release build and under sanitizers. The wrapper's tests include 200,000 words, a megabyte of text and a megabyte of one word's copies.

To check all of this, run `stet prove --thorough`, and then `stet test --thorough --scripts`.
