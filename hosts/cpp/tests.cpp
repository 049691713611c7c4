// Tests what only a C++ caller can see: ownership, exceptions, threads and real sizes.
#undef NDEBUG
#include <cassert>
#include <cstdio>
#include <thread>

#include "thaibreak.hpp"

using thaibreak::Dictionary;
using thaibreak::Fit;
using thaibreak::Flaw;
using thaibreak::ListError;
using thaibreak::PhraseList;
using thaibreak::Problem;

static const char *const words = "ฉัน\nรัก\nมา\nมาก\nกลับ\nบ้าน\n";

// Every Thai character takes three bytes, and is one unit wide here.
static double characters(std::string_view line) { return double(line.size()) / 3; }

template <class Error = thaibreak::Error, class Call>
static Error refusal(Call call) {
  try {
    call();
  } catch (const Error &error) {
    return error;
  }
  throw std::logic_error("the call wasn't refused");
}

static void wraps_a_subtitle() {
  std::string_view text = "ฉันมากลับบ้าน";
  auto layout = Dictionary(words).wrap(text, 8, characters);
  assert(layout.fit == Fit::two_lines && layout.breaks.size() == 3 && layout.unknown.empty());
  assert(layout.best->line_end == 15 && layout.best->next_start == 15);
  assert(layout.lines.size() == 2);
  assert(layout.lines[0].in(text) == "ฉันมา" && layout.lines[1].in(text) == "กลับบ้าน");
}

// At a space, a break's two positions differ, so a wrapper that mixed them up would show.
static void leaves_spaces_out_of_the_lines() {
  Dictionary dictionary(words);
  std::string_view text = " ฉัน  รักนก ";
  auto layout = dictionary.wrap(text, 5, characters);
  assert(layout.fit == Fit::two_lines && layout.lines.size() == 2);
  assert(layout.lines[0].in(text) == "ฉัน" && layout.lines[1].in(text) == "รักนก");
  assert(layout.best->line_end == 10 && layout.best->next_start == 12);

  for (thaibreak::Segments found : {dictionary.segment(text), thaibreak::Segments(layout)}) {
    assert(found.breaks.size() == 2 && found.unknown.size() == 1);
    assert(found.breaks[0].line_end == 10 && found.breaks[0].next_start == 12);
    assert(found.breaks[1].line_end == 21 && found.breaks[1].next_start == 21);
    assert(found.unknown[0].in(text) == "นก");
  }
}

// A real font's widths aren't whole numbers.
static void keeps_fractions_of_a_width() {
  Dictionary dictionary(words);
  auto measure = [](std::string_view) { return 2.5; };
  assert(dictionary.wrap("มา", 2.5, measure).fit == Fit::one_line);

  auto layout = dictionary.wrap("มา", 2.25, measure);
  assert(layout.fit == Fit::too_wide && layout.lines.size() == 1 && !layout.best);
}

static void learns_a_name() {
  Dictionary dictionary(words);
  assert(!dictionary.has("ณัฐวุฒิ"));
  std::string_view text = "รักณัฐวุฒิ";
  auto layout = dictionary.wrap(text, 6, characters);
  assert(layout.fit == Fit::too_wide && layout.unknown.size() == 1);
  assert(layout.unknown[0].in(text) == "ณัฐวุฒิ");

  // The dictionary keeps its own copy of the name, and can be moved.
  assert(dictionary.add(std::string("ณัฐวุฒิ")) && !dictionary.add("ณัฐวุฒิ"));
  Dictionary moved("");
  moved = std::move(dictionary);
  assert(moved.has("ณัฐวุฒิ") && moved.word_count() == 7 && moved.segment(text).unknown.empty());
}

static void wraps_by_phrase() {
  Dictionary dictionary(words);
  dictionary.set_phrase_lists("มา", "บ้าน");
  std::string_view text = "ฉันมากลับบ้าน";
  auto layout = dictionary.wrap_by_phrase(text, 10, characters);
  assert(layout.fit == Fit::two_lines && layout.flaws == std::vector{Flaw::lopsided});
  assert(layout.lines[0].in(text) == "ฉัน" && layout.lines[1].in(text) == "มากลับบ้าน");
  assert(layout.best->line_end == 15 && layout.breaks.size() == 3);

  layout = dictionary.wrap_by_phrase("มาณัฐวุฒิ", 6, characters);
  assert(layout.fit == Fit::too_wide && layout.unknown.size() == 1);
  assert((layout.flaws == std::vector{Flaw::unknown, Flaw::phrase, Flaw::lopsided}));
  assert(dictionary.wrap_by_phrase(std::string_view(), 0, characters).flaws.empty());
  assert(refusal([&] { dictionary.wrap_by_phrase("มา\xff", 9, characters); }).position == 6u);
}

static void accepts_null_for_empty_text() {
  Dictionary dictionary{std::string_view()};
  auto layout = dictionary.wrap(std::string_view(), 0, characters);
  assert(layout.fit == Fit::one_line && !layout.best && layout.lines.size() == 1);
}

static void reports_malformed_input() {
  Dictionary dictionary(words);
  auto error = refusal([&] { dictionary.wrap("มา\xe0\xb8", 9, characters); });
  assert(error.problem == Problem::invalid_utf8 && error.position == 6u);
  assert(std::string(error.what()) == "invalid UTF-8 at byte 6");

  assert(refusal([] { Dictionary("มา\n\xff"); }).position == 7u);
  error = refusal([&] { dictionary.segment("มา\nมา"); });
  assert(error.problem == Problem::control_character && error.position == 6u);
  assert(refusal([&] { dictionary.add(" "); }).problem == Problem::blank_word);
  error = refusal([&] { dictionary.wrap("มา", NAN, characters); });
  assert(error.problem == Problem::bad_width && !error.position);
  error = refusal([&] { dictionary.wrap("มา", 9, [](std::string_view) { return -1; }); });
  assert(error.problem == Problem::bad_measurement);
  assert(dictionary.word_count() == 6);
}

static void names_the_malformed_list() {
  Dictionary dictionary(words);
  dictionary.set_phrase_lists("สุมาลี", "นะ");
  assert(!dictionary.has("สุมาลี") && dictionary.word_count() == 6);

  auto error = refusal<ListError>([&] { dictionary.set_phrase_lists("ไม่", "นะ\tครับ"); });
  assert(error.list == PhraseList::followers);
  assert(error.problem == Problem::control_character && error.position == 6u);
  error = refusal<ListError>([&] { dictionary.set_phrase_lists("จะ\n\xff", "\t"); });
  assert(error.list == PhraseList::leaders);
  assert(error.problem == Problem::invalid_utf8 && error.position == 7u);
}

static void passes_on_an_exception_from_measure() {
  struct FontMissing {};
  Dictionary dictionary(words);
  int calls = 0;
  try {
    dictionary.wrap("ฉันกลับบ้าน", 9, [&](std::string_view) {
      return ++calls < 3 ? 1.0 : throw FontMissing();
    });
    assert(false);
  } catch (FontMissing) {
    assert(calls == 3);
  }
  refusal<FontMissing>([&] {
    dictionary.wrap_by_phrase("มา", 9, [](std::string_view) -> double { throw FontMissing(); });
  });
  assert(dictionary.wrap("มา", 9, characters).fit == Fit::one_line);
}

static void measures_parts_of_the_callers_own_text() {
  std::string_view text = "ฉันกลับบ้าน";
  int calls = 0;
  auto measure = [&](std::string_view line) {
    assert(line.begin() == text.begin() || line.end() == text.end());
    return ++calls;
  };
  Dictionary(words).wrap(text, 9, measure);
  assert(calls == 5);
  Dictionary(words).wrap_by_phrase(text, 9, measure);
  assert(calls == 10);
}

static void wraps_on_several_threads() {
  const Dictionary dictionary(words);
  std::vector<std::thread> threads;
  for (int i = 0; i < 4; i++) {
    threads.emplace_back([&] {
      for (int round = 0; round < 2000; round++) {
        assert(dictionary.wrap("ฉันมากลับบ้าน", 8, characters).best->line_end == 15);
        assert(dictionary.wrap_by_phrase("รักนก", 3, characters).flaws.at(0) == Flaw::unknown);
      }
    });
  }
  for (auto &thread : threads) thread.join();
}

// A full Thai dictionary has some 60,000 words, and a whole film's dialogue is under 200 KB.
static void handles_a_large_dictionary_and_text() {
  const char *const syllables[] = {"กา", "ดี", "โต", "นะ", "ไป", "มู", "เส", "ทำ"};
  std::string list, text;
  size_t used = 0;
  for (int number = 0; number < 200'000; number++) {
    std::string word;
    for (int place = 0; place < 6; place++) word += syllables[(number >> (3 * place)) % 8];
    list += word + "\n";
    if (number % 7 == 0) text += word, used++;
  }

  Dictionary dictionary(list);
  assert(dictionary.word_count() == 200'000 && text.size() > 1'000'000);
  auto layout = dictionary.wrap(text, characters(text) / 2, characters);
  assert(layout.fit == Fit::two_lines && layout.best->line_end == text.size() / 2);
  assert(layout.breaks.size() == used - 1 && layout.unknown.empty());
  assert(Dictionary(words).segment(text).unknown.size() == 1);

  dictionary.set_phrase_lists(list, list);
  auto phrased = dictionary.wrap_by_phrase(text, characters(text) / 2, characters);
  assert(phrased.lines[0].end == text.size() / 2 && phrased.flaws == std::vector{Flaw::phrase});
}

// With งง listed, a word starts at every letter of this run, and could end at any later one.
static void handles_a_megabyte_of_copies() {
  Dictionary dictionary("ยัง\nงง\nนะ\n");
  dictionary.set_phrase_lists("ยัง", "");
  std::string word = "ยัง";
  for (int copies = 0; copies < 333'333; copies++) word += "ง";
  std::string text = word + "นะ";

  auto layout = dictionary.wrap_by_phrase(text, characters(word), characters);
  assert(layout.fit == Fit::two_lines && layout.lines[0].in(text) == word);
  assert(layout.breaks.size() == 1 && layout.unknown.empty());
  assert((layout.flaws == std::vector{Flaw::phrase, Flaw::lopsided}));
}

int main() {
  wraps_a_subtitle();
  leaves_spaces_out_of_the_lines();
  keeps_fractions_of_a_width();
  learns_a_name();
  wraps_by_phrase();
  accepts_null_for_empty_text();
  reports_malformed_input();
  names_the_malformed_list();
  passes_on_an_exception_from_measure();
  measures_parts_of_the_callers_own_text();
  wraps_on_several_threads();
  handles_a_large_dictionary_and_text();
  handles_a_megabyte_of_copies();
  std::puts("The C++ tests passed.");
}
