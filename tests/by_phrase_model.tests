// Compares wrapping by phrase with a slow model, which is written from the owner's words and shares
// only the reading and the allowed breaks with the code.

import random
import unicode
import ../thaibreak { wrap, wrap_by_phrase, Layout, PhraseLayout, Span }
import ../src/breaks { Break }
import ../src/dictionary { Dictionary }
import ../src/phrasing { Flaw }
import ../src/reading { Reading }

const known = "ไป\nบ้าน\nไม่\nไม่ได้\nนะ\nก็\nดี ใจ\nOK\nม.6\nกับ\nครับ\nครับบ"
const leaders: List<Text> = ["ไม่", "ก็", "สุ", "OK", "กับ"]
const followers: List<Text> = ["นะ", "ก็", "ฮา", "x", "ครับ"]

const parts = "ไป|บ้าน|ไม่|ได้|นะ|ก็|ดี ใจ|สุ|ฮา|OK|x|ม.6|๕|ๆ|ฯพณฯ|?|(|-| - | —| | |\u{200b}"
  + "|กับ|กับบบ|ครับ|ครับบ|ครับบบบ|บ้านนน|บ|\u{200e}| \u{200f}-"

type Model { text: Str, names: [Text], words: List<Span>, balanced: Layout }

// An allowed break, as the model sees it.
data Option { place: Break, top: F64, bottom: F64, is_pause: Bool, flaws: List<Flaw> }

fn bare(text: Str) -> Str { unicode.trim_where(text, char => char is ' ' | '\u{200b}') }

fn starts_with_dash(text: Str) -> Bool {
  seen = bare(text).replace("\u{200e}", "").replace("\u{200f}", "")
  ["-", "—"].any(dash => seen.starts_with(dash))
}

fn Model.changes_speaker(self, place: Break) -> Bool {
  place.line_end != place.next_start
    and starts_with_dash(@text)
    and starts_with_dash(@text[place.next_start..])
}

fn Model.words_in(self, list: [Text]) -> List<Span> {
  @words.filter(word => list.any(listed => @counts_as(@text[word.start..word.end], listed)))
}

fn Model.counts_as(self, word: Str, listed: Text) -> Bool {
  copies = (word.strip_prefix(listed) else return false).char_list()
  last = listed.char_list().reversed()[0]
  copies.is_empty()
    or (known.split('\n').has(listed) or @names.has(listed))
      and last is 'ก'..='ฮ'
      and copies.size >= 2
      and copies.all(char => char == last)
}

fn has_edge(spans: [Span], at: Size) -> Bool {
  spans.any(span => span.start == at or span.end == at)
}

fn Model.option(self, place: Break, measure: fn(Str) -> F64) -> Option {
  (end, start) = (place.line_end, place.next_start)
  (top, bottom) = (measure(bare(@text[..end])), measure(bare(@text[start..])))
  (last, first) = (@text[..end].char_list().reversed()[0], @text[start..].char_list()[0])
  is_pause = @text[end..start].has(' ')
    and [last, first].all(char => char is not '6' | '๕' | 'ๆ' | 'O' | 'K' | 'x')

  var flaws = List<Flaw>()
  if @balanced.breaks.any(other => @changes_speaker(other)) and not @changes_speaker(place) {
    flaws.push(:speakers)
  }

  unknown = @balanced.unknown
  neighbors = @words.filter(word => has_edge(unknown, word.start) or has_edge(unknown, word.end))
  if end == start and not has_edge(@words_in(@names), end) {
    if has_edge(unknown, end) {
      flaws.push(:unknown)
    } else if has_edge(neighbors, end) {
      flaws.push(:near_unknown)
    }
  }

  is_in_phrase = @words_in(leaders).any(word => word.end == end)
    or @words_in(followers).any(word => word.start == start)
  is_before_unit = last is '6' | '๕' and first is 'ก'..='ฮ' | 'เ'..='ไ'
  if is_in_phrase and not is_pause or is_before_unit { flaws.push(:phrase) }
  if max(top, bottom) / min(top, bottom) > 3.0 and not @changes_speaker(place) {
    flaws.push(:lopsided)
  }

  Option { place, top, bottom, is_pause, flaws }
}

fn Option.beats(self, other: Option) -> Bool {
  for flaw in [Flaw.speakers, :unknown, :near_unknown, :phrase, :lopsided] {
    if @flaws.has(flaw) != other.flaws.has(flaw) { return other.flaws.has(flaw) }
  }

  if @is_pause != other.is_pause { return @is_pause }
  (wider, other_wider) = (max(@top, @bottom), max(other.top, other.bottom))
  if wider != other_wider { return wider < other_wider }
  if @has_space() != other.has_space() { return @has_space() }
  (@top, @place.line_end) < (other.top, other.place.line_end)
}

fn Option.has_space(self) -> Bool { @place.line_end != @place.next_start }

fn Model.wrap(self, limit: F64, measure: fn(Str) -> F64) -> PhraseLayout {
  options = @balanced.breaks.map(place => @option(place, measure))
  fitting = options.filter(option => max(option.top, option.bottom) <= limit)
  if measure(bare(@text)) <= limit and not fitting.any(option => @changes_speaker(option.place)) {
    return PhraseLayout { layout: @balanced, flaws: [] }
  }

  winner = fitting.first_where(option => not fitting.any(other => other.beats(option))) else {
    shown = options.filter(option => @balanced.best == option.place)
    return PhraseLayout { layout: @balanced, flaws: shown.flat_map(option => option.flaws) }
  }

  lines: List<Span> = [
    Span { start: @balanced.lines[0].start, end: winner.place.line_end },
    Span { start: winner.place.next_start, end: @balanced.lines.reversed()[0].end },
  ]

  PhraseLayout { layout: Layout { ..@balanced, fit: :two_lines, lines }, flaws: winner.flaws }
}

// In an erratic font a longer line may be narrower, and there are many ties.
fn width(line: Str, is_erratic: Bool) -> F64 {
  F64(if is_erratic { line.bytes.sum(byte => Int(byte)) % 7 } else { line.char_count() })
}

fn compare_random_subtitle(edit rng: random.Rng) {
  tokens = parts.split('|').list()
  var text: Text = if rng.below(3) == 0 { " {"\u{200e}".repeat(rng.below(3))}-" } else { "" }
  for _ in 0..rng.below(14) { text.add(tokens[rng.below(tokens.size)]) }

  var dictionary = Dictionary.new(known), names = List<Text>()
  dictionary.set_phrase_lists(leaders.join("\n"), followers.join("\n"))
  for name in ["สุ", "ฮา", "บ้าน", "x", "ครับบบบ"] {
    if rng.below(4) > 0 { continue }
    _ = dictionary.add(name)
    names.push(name)
  }

  words = Reading(dictionary, text).pieces
    .filter(piece => piece.kind is :word)
    .map(piece => Span { start: piece.start, end: piece.end })
  for is_erratic in [false, true] {
    for limit in 0..=text.char_count() {
      balanced = wrap(dictionary, text, F64(limit), line => width(line, is_erratic))
      model = Model { text, names, words, balanced }
      expect wrap_by_phrase(dictionary, text, F64(limit), line => width(line, is_erratic))
        == model.wrap(F64(limit), line => width(line, is_erratic))
    }
  }
}

test "wrapping by phrase agrees with the model, at every width" (seed: u64) {
  var rng = random.new(seed)
  for _ in 0..20 { compare_random_subtitle(edit rng) }
}
