# Reviews

## 2027-01-06, at 68bd7dc
One bug, and five gaps for the owner to decide. A bar marks an allowed break, a slash parts two lines, and widths are in the demo's columns. "The full list" is libthai's 25,110 words, which isn't in this repository.

### What I tried
All of it ran on the release build, from the demo or from a C++ caller.
- Each word of the full list alone, 300,000 runs of listed words, 100,000 runs with words drawn out, and 28 added names between common words. Nothing was wrongly reported.
- Each listed word that ends in a consonant, with 2 to 6 further copies. That found the bug.
- Real words that were left out of the list, looking for a cut vowel. I saw only the cuts that the owner has already accepted.
- 300,000 mixes of marks, spaces, signs and broken UTF-8 under sanitizers, with tied, infinite and erratic widths, and a `measure` that calls the library. Nothing crashed, and every line that wrapping by phrase said would fit did.
- Fourteen awkward texts of 0.5 MB and 2 MB, by phrase. Each took under a second.

### Bug: with a real word list, a drawn-out word is cut, and so is the word that it draws out
**Input.** Add the line กก to the sample list, and wrap `รักมากกกก` at 4, by either way. The full list does the same as it is.

**Right answer.** It breaks as `รัก|มากกกก`, and is too wide, as it is without กก. The ticket, and the owner's rule in NOTES.md, make a known word and any number of copies from two up one word, with no break inside it.

**What it did.** It breaks as `รัก|มา|กก|กก`, and fits as `รักมา` / `กกกก`. So มาก ("very") has become มา ("come"), and a line is nothing but copies. Nothing is reported, and there's no flaw.

The full list has กก, งง and ออ. With it, 4,249 of the 4,250 words that end in ก, ง or อ get a break when they're given two further copies, as in `จริง|งง`. That's a quarter of all the words that can be drawn out. With three copies 1,372 do, as in `บอ|กก|กก`. Adding a name can bring it on: `ซาสึเกะรักมากกกก` keeps มากกกก whole only until ซาสึเกะ is added.

NOTES.md's open question discloses the milder `มาก|กก`, and its rule 2 calls for both answers, so that rule and the owner's disagree. I count it as a bug since no subtitler would accept those lines, and they're what the ticket set out to stop. `เธอ|ออก|ลม` is right today, and should stay so.

### For the owner to decide
These follow the written rules, but could hurt. The sample list is used unless I say so.
1. **Plain words are misread as drawn out, if anything else in the subtitle is unknown or drawn out.** `เธอออกลมกับณัฐวุฒิ` at 10 is `เธอออ` / `กลมกับณัฐวุฒิ`, which cuts ออก with no flaw. With the full list, `พ่อ|ออก|รอบ` becomes `พ่อออ|กรอบ` before กับเพื่อนนน. Likewise an unlisted word loses its ออ, so `ซื้อออนไลน์` at 5 is `ซื้อออ` / `นไลน์`, though นไลน์ is reported.
2. **A drawn-out word can take the next word's first letter.** With กว่า added to the list, `ดีมากกกกว่าเธอ` at 7 is `ดีมากกกก` / `ว่าเธอ`, with no flaw. A reader expects มากกก|กว่า, but the readings tie and the longer first word wins.
3. **A speaker who is cut off by a dash shares a line with the next, with no flaw.** `- ฉันแค่จะ-- - ไม่ต้องพูด` at 15, by phrase, is `- ฉันแค่` / `จะ-- - ไม่ต้องพูด`. No break is allowed after a dash, so no change of speaker is seen. With … in place of --, each speaker gets a line.
4. **An invisible mark or a tag before the first dash hides the change of speaker.** `- ไปไหม - ไป` at 30, by phrase, takes two lines. After a left-to-right mark (U+200E), or inside `<i>` and `</i>`, it stays on one, with no flaw.
5. **A word list can lose a word with no error.** If two lists that each start with a byte order mark are joined, the second one's first word is never matched. Nor is a word with a no-break space after it.

The demo still counts a zero-width space as a column, and exits 0 if its standard input can't be read. Neither touches the library.
