# Reviews

## 2027-01-06, at 68bd7dc
One bug, and five gaps for the owner to decide. A bar marks an allowed break, a slash parts two lines, and widths are in the demo's columns. "The full list" is libthai's 25,110 words, which isn't in this repository.

### What I tried
All of it ran on the release build, from the demo or from a C++ caller.
- Each word of the full list alone, 300,000 runs of listed words, 100,000 runs with words drawn out, and 28 added names between common words. Nothing was wrongly reported.
- Each listed word that ends in a consonant, with 2 to 6 further copies. That found the bug.
- Real words that were left out of the list, looking for a cut vowel. I saw only the cuts that the owner has already accepted.
- 300,000 mixes of marks, spaces, signs and broken UTF-8 under sanitizers, with tied, infinite and erratic widths, and a `measure` that calls the library. Nothing crashed, and every line that wrapping by phrase said would fit did.
- Fourteen awkward texts of 0.5 MB and 2 MB, by phrase. Each took under a second.

### Bug: with a real word list, a drawn-out word is cut, and so is the word that it draws out
**Input.** Add the line กก to the sample list, and wrap `รักมากกกก` at 4, by either way. The full list does the same as it is.

**Right answer.** It breaks as `รัก|มากกกก`, and is too wide, as it is without กก. The ticket, and the owner's rule in NOTES.md, make a known word and any number of copies from two up one word, with no break inside it.

**What it did.** It breaks as `รัก|มา|กก|กก`, and fits as `รักมา` / `กกกก`. So มาก ("very") has become มา ("come"), and a line is nothing but copies. Nothing is reported, and there's no flaw.

The full list has กก, งง and ออ. With it, 4,249 of the 4,250 words that end in ก, ง or อ get a break when they're given two further copies, as in `จริง|งง`. That's a quarter of all the words that can be drawn out. With three copies 1,372 do, as in `บอ|กก|กก`. Adding a name can bring it on: `ซาสึเกะรักมากกกก` keeps มากกกก whole only until ซาสึเกะ is added.

NOTES.md's open question discloses the milder `มาก|กก`, and its rule 2 calls for both answers, so that rule and the owner's disagree. I count it as a bug since no subtitler would accept those lines, and they're what the ticket set out to stop. `เธอ|ออก|ลม` is right today, and should stay so.

### For the owner to decide
These follow the written rules, but could hurt. The sample list is used unless I say so.
1. **Plain words are misread as drawn out, if anything else in the subtitle is unknown or drawn out.** `เธอออกลมกับณัฐวุฒิ` at 10 is `เธอออ` / `กลมกับณัฐวุฒิ`, which cuts ออก with no flaw. With the full list, `พ่อ|ออก|รอบ` becomes `พ่อออ|กรอบ` before กับเพื่อนนน. Likewise an unlisted word loses its ออ, so `ซื้อออนไลน์` at 5 is `ซื้อออ` / `นไลน์`, though นไลน์ is reported.
2. **A drawn-out word can take the next word's first letter.** With กว่า added to the list, `ดีมากกกกว่าเธอ` at 7 is `ดีมากกกก` / `ว่าเธอ`, with no flaw. A reader expects มากกก|กว่า, but the readings tie and the longer first word wins.
3. **A speaker who is cut off by a dash shares a line with the next, with no flaw.** `- ฉันแค่จะ-- - ไม่ต้องพูด` at 15, by phrase, is `- ฉันแค่` / `จะ-- - ไม่ต้องพูด`. No break is allowed after a dash, so no change of speaker is seen. With … in place of --, each speaker gets a line.
4. **An invisible mark or a tag before the first dash hides the change of speaker.** `- ไปไหม - ไป` at 30, by phrase, takes two lines. After a left-to-right mark (U+200E), or inside `<i>` and `</i>`, it stays on one, with no flaw.
5. **A word list can lose a word with no error.** If two lists that each start with a byte order mark are joined, the second one's first word is never matched. Nor is a word with a no-break space after it.

The demo still counts a zero-width space as a column, and exits 0 if its standard input can't be read. Neither touches the library.

## 2027-01-06, a second look, at 6723d2c
One more bug, and five more gaps. The code hasn't changed since the review above, so its findings stand. The notation is the same, and the leaders and followers are the samples.

### What I tried
All of it ran on the release build, from the demo or through the C++ wrapper.
- Some 7,000 lines of real Thai, from Debian's translations, with the full list, against libthai's own breaks. Of 32,563 breaks, libthai also has every unspaced one that isn't at or near an unrecognized stretch. Reading the others found the bug.
- 49 added names between common words, 196,000 times, and 23 before unlisted slang and surnames.
- Dialogue, quotes, abbreviations, numbers and ellipses, as a subtitler might type them.
- Life inside an editor: a global dictionary, eight threads, a race to make the first call, a dictionary that outlives its thread, a 32 KB stack, a fork, floating-point traps and C++20. All of those worked. Memory leveled off at 21 MB over 100 reloads and 700,000 rounds of adding, wrapping and refusals. A plug-in didn't work, which is gap 4.

### Bug: a break cuts a vowel that's written first off from ธร or ชร
**Input.** Add the line รด to the sample list, and wrap `ฉันชอบเธรดนี้มาก` at 8, by either way. The full list does the same as it is.

**Right answer.** `ฉันชอบ` / `เธรดนี้มาก`, as it is without รด. เธรด ("thread") is one syllable, and its เ belongs to both ธ and ร. SPEC.md and rule 1 say that a break never cuts off such a vowel. The owner lets a listed word inside an unlisted one be a word, but NOTES.md forbids a break at its edge where that may be inside a vowel. That works for เทรด, which stays whole in the same sentence with the same list.

**What it did.** It breaks as `ฉัน|ชอบ|เธ|รด|นี้|มาก`, and fits as `ฉันชอบเธ` / `รดนี้มาก`. Only เธ is reported. By phrase it gives the same lines, with the unknown flaw.

With the full list, it also gives `โธ|รน` in เกมออฟโธรน (Game of Thrones), and `เช|รด` for the slang เชรด. It's a narrow bug, which I saw only in unlisted loanwords and slang.

### For the owner to decide
No written rule forbids these, but they could hurt. The sample list is used unless I say so.
1. **An added name is cut when an unlisted word follows it.** With the full list and สมชาย added, `ทำไมสมชายกริ๊ดอีกแล้ว` at 9 is `ทำไมสมชา` / `ยกริ๊ดอีกแล้ว`. Reading สม|ชา|ยก leaves one letter fewer unknown. By phrase there's the near unknown flaw, but ริ๊ด is all that's reported, and adding the name was meant to be the cure. It happened in 60 of 414 pairs that I chose to be awkward. README.md warns only that a reading with fewer words can cut a name, and this one has more.
2. **Adding a short name can cut a longer one, and hide the flaw.** `ฉันอยากเจอชาร์ลีที่โรงเรียน` at 12, by phrase, keeps ชาร์ลี whole. After adding ลี, it's `ฉันอยากเจอชาร์` / `ลีที่โรงเรียน`, with no flaw, though ชาร์ is reported. An added name's edge has neither unknown flaw, so that cut is preferred. README.md gives this limit only for where no stretch is near.
3. **Two speakers can share a line with no flaw, in three more ways.** These are at 20, by phrase.
   - Any spaced dash counts as a change of speaker, and may beat the real one. `- ขอ 100 - 200 บาทได้ไหม - ได้` is `- ขอ 100` / `- 200 บาทได้ไหม - ได้`.
   - A reply with no letter can't have a line, so `- ไปไหม - ...` stays on one.
   - There's no break after ? if a dash comes straight after it, so `- ไปไหม?- ไป` stays on one.
4. **A dictionary that's passed to a plug-in finds no words, with no error.** Link the library into both the editor and a shared object, load the sample list in the editor, and pass the `Dictionary` by reference. In the plug-in, `word_count` is still 262, but `has("มา")` is false, and ไปมา is unrecognized and has no break. Adding สุมาลี there answers true, but the editor then doesn't know it. That happened in 50 of 50 runs. The C header says to pass only a handle that the library made, but neither README.md nor the wrapper says that a second copy counts as another library.
5. **A straight quote with spaces around it can be left on the wrong line.** `เขาบอกว่า " กลับบ้านกันเถอะ "` at 15, by phrase, is `เขาบอกว่า "` / `กลับบ้านกันเถอะ "`, with no flaw. Curly quotes stay with their words.
