# Thai subtitle line breaks

A library for C++ that finds the word boundaries in unspaced Thai text, so that a subtitle editor can wrap a line where a reader would expect. Give it a word list, a subtitle, a width and a way to measure text. It gives back the allowed breaks, the best-balanced one, whether the subtitle fits, and the stretches that it didn't recognize.

## Build it and try it
```sh
stet release thaibreak.stet --lib c -o out
cc -O2 -c out/thaibreak_rt.c -o out/thaibreak_rt.o
c++ -std=c++17 -O2 -Iout -Ihosts/cpp hosts/cpp/demo.cpp out/thaibreak_rt.o out/libthaibreak.a -pthread -o out/demo
printf '%s\n' ฉันรักณัฐวุฒิมาก +ณัฐวุฒิ มากลับบ้านกัน | out/demo data/sample_words.txt 8
```
```text
breaks:   ฉัน|รัก|ณัฐวุฒิ|มาก
unknown:  ณัฐวุฒิ
fits:     ฉันรัก
          ณัฐวุฒิมาก
added:    ณัฐวุฒิ
breaks:   มา|กลับ|บ้าน|กัน
fits:     มากลับ
          บ้านกัน
```
The sample dictionary has only some 260 words. Real work needs a full list, with one word on each line.

## Call it
Include [hosts/cpp/thaibreak.hpp](hosts/cpp/thaibreak.hpp), and build as above. It wraps the plain C interface, out/thaibreak.h.
```cpp
#include <iostream>
#include "thaibreak.hpp"

int main() {
  try {
    thaibreak::Dictionary dictionary("ฉัน\nรัก\nมาก\n");
    dictionary.add("สุมาลี");

    std::string_view text = "ฉันรักสุมาลีมาก";
    auto measure = [](std::string_view line) { return 4.0 * line.size(); };  // Ask your font here.
    thaibreak::Layout layout = dictionary.wrap(text, 120.0, measure);

    if (layout.fit == thaibreak::Fit::too_wide) std::cout << "This doesn't fit:\n";
    for (auto line : layout.lines) std::cout << line.in(text) << '\n';  // ฉันรัก, then สุมาลีมาก
  } catch (const thaibreak::Error &error) {
    std::cerr << error.what() << '\n';
  }
}
```
- Text is UTF-8, and positions count bytes. A layout also has `breaks`, `best` and `unknown`.
- The best reading leaves the fewest Thai letters outside known words. A tie goes to fewer words, and then to the longer first word.
- The best break makes the wider line as narrow as it can be. A tie goes to a break at a space, then to the narrower top line, and then to the earlier break.
- Invalid UTF-8 and control characters, including tabs and line breaks in a subtitle, are refused with their position. So join a subtitle's lines before you wrap it again.
- `wrap` measures both lines of every break, so the measuring grows with the square of the length. For a long text, `segment` gives the breaks and the unknown stretches without measuring.

[NOTES.md](NOTES.md) has the rules for punctuation, other scripts and the edges of unknown stretches.

## What's proved
- No break comes straight after a vowel that's written before its consonant, or straight before any other Thai vowel sign or tone mark, whatever the dictionary holds.
- If the text has a reading in which every Thai letter is in a known word, and no word starts or ends where the spelling rules forbid it, nothing is reported as unrecognized.
- No break falls inside a word of the chosen reading or inside an unrecognized stretch, and a break drops only spaces.
- Given the measured widths, no break has a narrower wider line than the chosen one, and the verdict is `too_wide` exactly when neither one line nor any break fits.
- Adding a word makes it known and changes no other word, and a refused one changes nothing.
- `segment` refuses exactly the texts that have invalid UTF-8 or a control character.
- No input makes the library panic. Running out of memory still ends the process.

## What's only tested
- That the breaks a reader expects are offered at all, and the rules for punctuation.
- The spelling rules for vowels that are written with consonant letters, as in เสีย and แปล, and for silent letters. Also which characters count as letters, spaces and control characters.
- Which reading wins when there are several, or when none is wholly known. That's compared with a search of all readings.
- That `wrap` measures the right lines, settles ties, and returns the chosen lines and verdict.
- Reading a word list, and the positions in errors.
- The C++ wrapper and the demo, under sanitizers, including 200,000 words and a megabyte of text.
