// What Thai spelling says about a position in a text, whatever the dictionary holds.

import ./rules

// Whether a word may start or end at `at`. It may not if that parts a vowel or a mark from its
// consonant.
pub fn can_cut(text: Str, at: Size) -> Bool {
  claim result == rules.can_meet(text, at)
  claim if rules.is_plainly_between_syllables(text.bytes, at) { result }

  if not text.is_boundary(at) { return false }

  around = Surroundings { text, at }
  if follows_consonant(around.char(0)) or lacks_consonant(text, at) { return false }
  not around.splits_vowel() and not around.starts_silent_ending()
}

// Whether a vowel that's written first is still waiting for its consonant at `at`. Marks may have
// been typed between them by mistake.
fn lacks_consonant(text: Str, at: Size) -> Bool {
  claim result == rules.lacks_consonant(text.bytes, at)

  var around = Surroundings { text, at }
  while follows_consonant(around.char(-1)) {
    // Stepping back over a mark doesn't change the answer.
    invariant rules.lacks_consonant(text.bytes, around.at) == rules.lacks_consonant(text.bytes, at)
    decreases around.at

    around.at -= thai_size
  }

  is_leading_vowel(around.char(-1))
}

// Whether a word that starts at `start` may end at `end`. If it ends in what looks like a part of
// sara ia, it has to hold that vowel's เ too. So เคลี่|ยอม is two words, but เก|รี|ยง isn't three.
pub fn can_end_word(text: Str, start: Size, end: Size) -> Bool {
  claim result == rules.can_end_word(text, start, end)
  claim if rules.is_plainly_between_syllables(text.bytes, end) { result }

  if not can_cut(text, end) { return false }

  around = Surroundings { text, at: end }
  not around.may_split_sara_ia() or start <= end + (around.before_tone() - 3) * thai_size
}

// Whether `at` may be inside a vowel, even though some words do meet that way. The vowel of แปล
// belongs to both ป and ล, but ไป|ลอง is two words. The อ of ช่อง is a vowel, but จาก|ออก is two
// words. Only known words on both sides, with no unknown letters beside them, can settle it.
pub fn is_doubtful(text: Str, at: Size) -> Bool {
  claim if rules.may_split_vowel(text.bytes, at) { result }
  claim if result { rules.may_be_in_doubt(text.bytes, at) }

  around = Surroundings { text, at }
  if around.is_in_pair() or around.may_split_sara_ia() { return true }

  // A letter with a sign of its own starts a syllable, apart from the อะ of เยอะ.
  if follows_consonant(around.char(1)) {
    return around.char(0) == 'อ'
      and around.char(1) == 'ะ'
      and around.follows_sara_e(around.before_tone())
  }

  // ก็ is a word, but it also starts ก็อปปี้.
  if around.char(-1) == mai_taikhu { return around.char(0) == 'อ' }

  consonant = around.before_tone()
  if not is_consonant(around.char(consonant)) { return false }

  // These letters can also spell a vowel, as in ช่อง, สวน, อังกฤษ, เคย and ธรรม.
  match around.char(0) {
    'อ' | 'ว' | 'ฤ' => true
    'ย' => around.follows_sara_e(consonant)
    'ร' => around.char(-1) == 'ร' or around.char(1) == 'ร'
    else => false
  }
}

// Whether the letter at `at` has a vowel sign that can't go with a vowel two letters before it. So
// ไป|รับ can't be one syllable, though เห|มือง and แห|ละ can.
pub fn has_own_vowel(text: Str, at: Size) -> Bool {
  around = Surroundings { text, at }
  sign = around.char(if is_tone(around.char(1)) { 2 } else { 1 })
  around.char(-2) != 'เ' and follows_consonant(sign) and sign != 'ะ' and sign != mai_taikhu
}

// Whether the consonants on the two sides of `at` could start a syllable together, as in ปรับ.
pub fn may_split_onset(text: Str, at: Size) -> Bool {
  around = Surroundings { text, at }
  is_onset(around.char(-1), around.char(0))
}

// Whether a Thai letter that a word has to account for starts at `at`. Digits and signs aren't
// letters, and nor is the middle of ฯลฯ, which is the sign for "etc."
pub fn is_letter_at(text: Str, at: Size) -> Bool {
  claim result == rules.is_letter_at(text.bytes, at)

  around = Surroundings { text, at }
  char = around.char(0)
  if char == 'ล' and around.char(-1) == 'ฯ' and around.char(1) == 'ฯ' { return false }
  is_letter(char)
}

// Whether the title ฯพณฯ starts at `at`. Any other ฯ follows a word, and so does one that ends ฯลฯ.
pub fn starts_title(text: Str, at: Size) -> Bool {
  claim result == rules.starts_title(text.bytes, at)

  around = Surroundings { text, at }
  around.has_title_at(0) and not (around.char(-2) == 'ฯ' and around.char(-1) == 'ล')
}

pub fn is_inside_title(text: Str, at: Size) -> Bool {
  claim result == rules.is_inside_title(text.bytes, at)

  around = Surroundings { text, at }
  around.has_title_at(-1) or around.has_title_at(-2) or around.has_title_at(-3)
}

// Whether the consonant that ends at `at` has two more copies straight after it.
pub fn starts_copies(text: Str, at: Size) -> Bool {
  claim result == rules.is_tripled(text.bytes, at - 3)

  around = Surroundings { text, at }
  last = around.char(-1)
  is_consonant(last) and around.char(0) == last and around.char(1) == last
}

// Whether a consonant and two more copies of it come just before `at`.
pub fn ends_copies(text: Str, at: Size) -> Bool {
  claim result == rules.is_tripled(text.bytes, at - 9)

  at >= 2 * thai_size and starts_copies(text, at - 2 * thai_size)
}

// Whether the bytes from `start` up to `end` are two or more copies of the consonant before them.
pub fn are_copies(text: Str, start: Size, end: Size) -> Bool {
  claim result == rules.are_copies(text.bytes, start, end)

  var at = start
  while end - at > 2 * thai_size and starts_copies(text, at) {
    // Stepping over a copy doesn't change the answer.
    invariant rules.are_copies(text.bytes, at, end) == rules.are_copies(text.bytes, start, end)

    at += thai_size
  }

  end - at == 2 * thai_size and starts_copies(text, at)
}

// Whether the bytes from `start` up to `end` are just two of a longer run of one consonant.
pub fn is_doubled_in_run(text: Str, start: Size, end: Size) -> Bool {
  claim result == rules.is_doubled_in_run(text.bytes, start, end)

  end - start == 2 * thai_size
    and (starts_copies(text, start) or starts_copies(text, start + thai_size))
}

// Whether the character is a Thai consonant, vowel or mark.
pub fn is_letter(char: Char) -> Bool {
  is_consonant(char) or is_leading_vowel(char) or follows_consonant(char)
}

// Whether the text is one consonant, with or without a tone mark, which is too little to be a
// syllable.
pub fn is_lone_consonant(text: Str) -> Bool {
  start = Surroundings { text, at: 0 }
  is_consonant(start.char(0))
    and (text.size == thai_size or text.size == 2 * thai_size and is_tone(start.char(1)))
}

// Every Thai character takes this many bytes.
pub const thai_size = 3

// Marks that can't be shown without a consonant, each with a word that has it.
const mai_han_akat: Char = '\u{e31}'  // ตัว
const sara_i: Char = '\u{e34}'        // กิน
const sara_ii: Char = '\u{e35}'       // ดี
const sara_uee: Char = '\u{e37}'      // มือ
const sara_u: Char = '\u{e38}'        // คุณ
const mai_taikhu: Char = '\u{e47}'    // เป็น
const thanthakhat: Char = '\u{e4c}'   // สัตว์

type Surroundings { text: Str, at: Size }

// Returns the character that's `distance` Thai characters away, where 0 is the one after the
// position and -1 is the one before it. If none starts there, it returns a space.
fn Surroundings.char(self, distance: Int) -> Char {
  require -5 <= distance <= 5

  if @text.bytes.decode_char(@at + distance * thai_size) is some((char, _)) { char } else { ' ' }
}

fn Surroundings.has_title_at(self, distance: Int) -> Bool {
  require -3 <= distance <= 0

  @char(distance) == 'ฯ'
    and @char(distance + 1) == 'พ'
    and @char(distance + 2) == 'ณ'
    and @char(distance + 3) == 'ฯ'
}

// Returns the distance to the character before the position, looking past a tone mark.
fn Surroundings.before_tone(self) -> Int {
  if is_tone(@char(-1)) { -2 } else { -1 }
}

// Whether the position is between two consonants that may share the vowel that's written before
// them.
fn Surroundings.is_in_pair(self) -> Bool {
  is_leading_vowel(@char(-2)) and can_share_vowel(@char(-1), @char(0))
}

// Whether the next letter completes the vowel before it, as in ตัว, มือ, เป็น and เสีย.
fn Surroundings.splits_vowel(self) -> Bool {
  if not is_consonant(@char(0)) { return false }

  vowel = @before_tone()
  mark = @char(vowel)
  if mark == sara_ii { return @is_before_bare_yo_yak() and @char(vowel - 2) == 'เ' }

  // ก็ is the one word that ends in mai taikhu.
  if mark == mai_taikhu {
    return @char(vowel - 1) != 'ก' or is_leading_vowel(@char(vowel - 2))
  }

  mark == mai_han_akat or mark == sara_uee
}

// Whether the next letter may be the ย of a sara ia that's written around two consonants, as in
// เปลี่ยน. It may also start a word, as in เคลี่|ยอม.
fn Surroundings.may_split_sara_ia(self) -> Bool {
  vowel = @before_tone()
  @is_before_bare_yo_yak()
    and @char(vowel) == sara_ii
    and @char(vowel - 3) == 'เ'
    and can_share_vowel(@char(vowel - 2), @char(vowel - 1))
}

// A ย with a vowel or a tone mark of its own starts a syllable. But the ะ of เกี๊ยะ isn't its own.
fn Surroundings.is_before_bare_yo_yak(self) -> Bool {
  @char(0) == 'ย' and (not follows_consonant(@char(1)) or @char(1) == 'ะ')
}

// Whether the consonant at `distance` has เ before it, or before the pair that it ends.
fn Surroundings.follows_sara_e(self, distance: Int) -> Bool {
  require -3 <= distance <= 0

  @char(distance - 1) == 'เ'
    or @char(distance - 2) == 'เ' and can_share_vowel(@char(distance - 1), @char(distance))
}

// Whether the next letters are marked as silent, and so end the syllable before them, as in
// การ์ตูน, จันทร์ and สิทธิ์.
fn Surroundings.starts_silent_ending(self) -> Bool {
  if not is_consonant(@char(0)) { return false }

  after = if is_consonant(@char(1)) { 2 } else { 1 }
  has_vowel = @char(after) == sara_i or @char(after) == sara_u
  @char(if has_vowel { after + 1 } else { after }) == thanthakhat
}

fn is_consonant(char: Char) -> Bool { char is 'ก'..='ฮ' }

fn is_leading_vowel(char: Char) -> Bool { char is 'เ'..='ไ' }

fn is_tone(char: Char) -> Bool { char is '\u{e48}'..='\u{e4b}' }

// The vowels and marks that are written after, above or below a consonant.
fn follows_consonant(char: Char) -> Bool {
  char is '\u{e30}'..='\u{e3a}' | '\u{e45}' | '\u{e47}'..='\u{e4e}'
}

// A vowel is written before a pair that starts its syllable, and also before a consonant that's a
// short syllable of its own. The แ of แมลง belongs to the ล.
fn can_share_vowel(first: Char, second: Char) -> Bool {
  // Loanwords keep bringing new pairs with ร, as in เธรด, so any consonant may be the first.
  if second == 'ร' { return is_consonant(first) }
  is_onset(first, second) or is_consonant(second) and can_lead(first, second)
}

table can_lead(first: Char, second: Char) -> Bool {
  'ข' or 'ฉ' or 'ถ' or 'ผ' or 'ศ' or 'ส' | _   => true  // เฉพาะ, แสดง
  'ก'                                    | 'ษ' => true
  'จ'                                    | 'ว' => true
  'ช' or 'ต' or 'ม'                      | 'ล' => true
  'ต' or 'พ'                             | 'น' => true
  'พ'                                    | 'ย' => true
  _                                      | _   => false
}

// The pairs of consonants that can start a syllable together.
table is_onset(first: Char, second: Char) -> Bool {
  'ก' or 'ข' or 'ค'        | 'ร' or 'ล' or 'ว'        => true
  'บ' or 'ป' or 'พ' or 'ฟ' | 'ร' or 'ล'               => true
  'จ' or 'ด' or 'ต' or 'ท' | 'ร'                      => true
  'ซ' or 'ศ' or 'ส'        | 'ร'                      => true
  'ผ'                      | 'ล'                      => true
  'ห'                      | 'ง' or 'ญ' or 'น' or 'ม' => true
  'ห'                      | 'ย' or 'ร' or 'ล' or 'ว' => true
  _                        | _                        => false
}
